// What has to hold through crashes, outages and lost replies.
import server/scenarios
import ./scene {
  approve, created, enter_donor, file_through, give, open_refunds, propose_merge, send_gift,
  test_keys, with_campaign,
}

with scenarios
with Keys, keys.KeyChecks = test_keys()

test "a gift that's sent again under its idempotency key is entered once, whatever failed" {
  set_time_limit(5m)
  with_campaign(volunteer => {
    (ann, retrying) = (enter_donor(volunteer, "Ann"), volunteer.with_header("idempotency-key", "k"))
    _ = simulate(() => send_gift(retrying, ann, 1200, "2027-01-10"))

    gift = give(retrying, ann, 1200, "2027-01-10")
    expect volunteer.get("/gifts").int_at("items.size") == 1
    expect open_refunds() == [(gift, 200)]
  })
}

test "a merge is saved with its refund task and its amendments, or not at all" {
  set_time_limit(5m)
  with_campaign(volunteer => {
    (ann, annie) = (enter_donor(volunteer, "Ann"), enter_donor(volunteer, "Annie"))
    given = [ann, annie].map(donor => give(volunteer, donor, 600, "2027-01-10"))
    _ = created(file_through("2027-01-31"))
    proposal = created(propose_merge(volunteer, ann, [annie]))
    reply = simulate(() => approve(proposal))

    is_merged = volunteer.get("/proposals/{proposal}").text_at("status") == "approved"
    if reply.end is :status(200) { expect is_merged }

    people = volunteer.get("/donors").int_at("items.size")
    entries = volunteer.get("/reports/1/amendments").int_at("items.size")
    expect (people, open_refunds().size, entries) == if is_merged { (1, 1, 2) } else { (2, 0, 0) }
  })
}
