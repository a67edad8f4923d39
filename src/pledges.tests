import keys
import server/scenarios { Reply, TestClient }
import ./scene {
  add_election, created, enact, enter_donor, open_refunds, promise, propose_merge,
  propose_separation, refusal, send_gift, test_keys, treasurer, with_campaign, with_three_donors,
}

with scenarios
with Keys, keys.KeyChecks = test_keys()

fn give_toward(by: TestClient, pledge: Int, donor: Int, cents: Int, election: Int = 1) -> Reply {
  send_gift(by, donor, cents, "2027-01-10", election, pledge)
}

fn outstanding(pledge: Int) -> Int {
  treasurer().get("/pledges/{pledge}").int_at("outstanding_cents")
}

test "a pledge opens no refund task, and the gifts that name it pay it down" {
  with_campaign(volunteer => {
    ann = enter_donor(volunteer, "Ann")
    pledge = promise(volunteer, ann, 5000)
    _ = created(give_toward(volunteer, pledge, ann, 300))
    expect outstanding(pledge) == 4700 and open_refunds() == []

    too_much = created(give_toward(volunteer, pledge, ann, 9000))
    expect outstanding(pledge) == 0

    _ = treasurer().post("/gifts/{too_much}/void", "")
    expect outstanding(pledge) == 4700
    expect volunteer.post("/pledges/{pledge}/cancel", "").int_at("outstanding_cents") == 0
  })
}

test "only the same person's gifts to the same election pay a pledge" {
  with_campaign(volunteer => {
    (ann, annie) = (enter_donor(volunteer, "Ann"), enter_donor(volunteer, "Annie"))
    (pledge, general) = (promise(volunteer, ann, 500), add_election("General", 1000))
    expect refusal(give_toward(volunteer, pledge, ann, 200, general)) == "409 wrong_pledge"
    expect refusal(give_toward(volunteer, pledge, annie, 200)) == "409 wrong_pledge"

    enact(propose_merge(volunteer, ann, [annie]))
    _ = created(give_toward(volunteer, pledge, annie, 200))
    expect outstanding(pledge) == 300

    enact(propose_separation(volunteer, annie, ann))
    expect outstanding(pledge) == 500
  })
}

test "a canceled pledge stays canceled, though a gift may still name it" {
  with_three_donors(volunteer => {
    pledge = promise(volunteer, 1, 50_000)
    for _ in 0..2 {
      expect volunteer.post("/pledges/{pledge}/cancel", "").status() == 200
    }

    gift = send_gift(volunteer, 1, 20_000, "2026-05-01", pledge: pledge)
    expect gift.status() == 201 and gift.int_at("pledge_id") == pledge
    expect volunteer.get("/pledges/{pledge}").json_at("is_canceled") == "true"
    expect outstanding(pledge) == 0

    view = volunteer.get("/donors/1")
    expect view.int_at("allowances.0.remaining_cents") == 80_000
    expect view.int_at("allowances.0.pledged_cents") == 0
  })
}
