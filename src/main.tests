// What has to hold through crashes, outages, lost replies and crowds.
import tasks
import server/scenarios { wait }
import ./scene {
  approve, correct_gift, created, during_long_change, enter_donor, file_through, give, open_refunds,
  promise, propose_merge, send_gift, set_limit, test_keys, treasurer, with_campaign,
}

with scenarios
with Keys, keys.KeyChecks = test_keys()

test "a gift that's sent again under its idempotency key is entered once, whatever failed" {
  set_time_limit(5m)
  with_campaign(volunteer => {
    (ann, retrying) = (enter_donor(volunteer, "Ann"), volunteer.with_header("idempotency-key", "k"))
    _ = simulate(() => send_gift(retrying, ann, 1200, "2027-01-10"))

    gift = give(retrying, ann, 1200, "2027-01-10")
    expect volunteer.get("/gifts").int_at("items.size") == 1
    expect open_refunds() == [(gift, 200)]
  })
}

test "a merge is saved with its refund task and its amendments, or not at all" {
  set_time_limit(5m)
  with_campaign(volunteer => {
    (ann, annie) = (enter_donor(volunteer, "Ann"), enter_donor(volunteer, "Annie"))
    given = [ann, annie].map(donor => give(volunteer, donor, 600, "2027-01-10"))
    _ = created(file_through("2027-01-31"))
    proposal = created(propose_merge(volunteer, ann, [annie]))
    reply = simulate(() => approve(proposal))

    // A write whose caller was cut off runs on, and could commit between two of these reads.
    wait(1m)

    is_merged = volunteer.get("/proposals/{proposal}").text_at("status") == "approved"
    if reply.end is :status(200) { expect is_merged }

    people = volunteer.get("/donors").int_at("items.size")
    entries = volunteer.get("/reports/1/amendments").int_at("items.size")
    expect (people, open_refunds().size, entries) == if is_merged { (1, 1, 2) } else { (2, 0, 0) }
  })
}

test "a correction is saved with its refund tasks and its amendments, or not at all" {
  set_time_limit(5m)
  with_campaign(volunteer => {
    (ann, cy) = (enter_donor(volunteer, "Ann"), enter_donor(volunteer, "Cy"))
    gift = give(volunteer, ann, 1200, "2027-01-10")
    _ = created(file_through("2027-01-31"))
    reply = simulate(() => correct_gift(gift, cy))
    wait(1m)

    holder = volunteer.get("/gifts/{gift}").int_at("donor_id")
    if reply.end is :status(200) { expect holder == cy }
    expect volunteer.get("/refunds?status=open").int_at("items.0.person_id") == holder

    entries = volunteer.get("/reports/1/amendments").int_at("items.size")
    expect entries == if holder == cy { 2 } else { 0 }
  })
}

const reads: List<Text> = [
  "/healthz", "/elections", "/donors", "/donors/1", "/duplicates", "/gifts", "/gifts/1",
  "/pledges/1", "/proposals", "/proposals/1", "/proposals/1/preview", "/refunds", "/reports",
  "/reports/1", "/reports/1/lines", "/reports/1/amendments",
]

test "no read waits for a change, whoever's changes are waiting, and each of those gets its turn" {
  by_treasurer = each(false, true)
  with_campaign(volunteer => {
    (ann, annie) = (enter_donor(volunteer, "Ann"), enter_donor(volunteer, "Annie"))
    _ = (give(volunteer, ann, 100, "2027-01-10"), promise(volunteer, ann, 100))
    _ = (created(propose_merge(volunteer, ann, [annie])), created(file_through("2027-01-31")))
    _ = during_long_change(2, i => {
      if i == 0 {
        _ = tasks.map_index(32, n => {
          if by_treasurer { set_limit(1000 + n) } else { _ = enter_donor(volunteer, "Bo") }
        })
      } else {
        asked_at = Clock.monotonic()
        expect tasks.map(reads, path => volunteer.get(path).status()).all(status => status == 200)
        expect treasurer().get("/accounts").status() == 200
        expect Clock.monotonic() - asked_at < 2s
      }
    })
  })
}

test "a body may have 64 KiB, and a larger one gets 413, whoever may send it" {
  (path, fields) = each(("/donors", `{"name":"A"}`), ("/reports", `{"through":"2027-01-31"}`))
  with_campaign(_ => {
    expect treasurer().post(path, fields.pad_end(65_537)).status() == 413
    expect treasurer().post(path, fields.pad_end(65_536)).status() == 201
  })
}
