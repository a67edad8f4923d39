import keys
import server/scenarios
import ./scene {
  add_election, database_refuses, database_refuses_together, enter_donor, give, marry, open_refunds,
  pay, propose_move, reattribute, refusal, send_gift, test_keys, treasurer, with_campaign,
}

with scenarios
with Keys, keys.KeyChecks = test_keys()

test "a new gift is attributed wholly to its donor" {
  with_campaign(volunteer => {
    id = give(volunteer, enter_donor(volunteer, "Ann"), 250, "2027-01-05")
    gift = volunteer.get("/gifts/{id}")
    expect gift.int_at("cents") == 250 and gift.int_at("entered_by") == 2
    expect gift.json_at("parts") == `[{"donor_id":1,"cents":250,"refunded_cents":0}]`
  })
}

test "gifts are listed in date order" {
  with_campaign(volunteer => {
    ann = enter_donor(volunteer, "Ann")
    for day in ["2027-02-01", "2027-01-01"] { _ = give(volunteer, ann, 100, day) }

    first = volunteer.get("/gifts?limit=1")
    expect first.int_at("items.0.id") == 2
    expect volunteer.get("/gifts?after={first.text_at("next")}").int_at("items.0.id") == 1
  })
}

test "a gift needs a known donor, an amount in range and a day that has come" {
  with_campaign(volunteer => {
    ann = enter_donor(volunteer, "Ann")
    expect send_gift(volunteer, 9, 100, "2027-01-05").status() == 404
    for cents in [0, -1, 100_000_000_001] {
      expect send_gift(volunteer, ann, cents, "2027-01-05").status() == 400
    }

    for day in ["2027-02-30", "0000-01-01"] {
      expect send_gift(volunteer, ann, 100, day).status() == 400
    }

    expect refusal(send_gift(volunteer, ann, 100, "2027-03-02")) == "400 future_date"
    expect volunteer.get("/gifts").int_at("items.size") == 0
    expect send_gift(volunteer, ann, 100_000_000_000, "2027-03-01").status() == 201
  })
}

test "the database refuses parts that don't total their gift" {
  with_campaign(volunteer => {
    _ = give(volunteer, enter_donor(volunteer, "Ann"), 250, "2027-01-05")
    expect database_refuses("parts_total_gift", "update part set cents = 249")
    expect database_refuses("parts_total_gift", "update gift set cents = 251")
    expect database_refuses("parts_total_gift", "delete from part")
  })
}

test "the database refuses to edit or erase a gift, or to bring a void one back" {
  with_campaign(volunteer => {
    gift = give(volunteer, enter_donor(volunteer, "Ann"), 250, "2027-01-05")
    _ = (enter_donor(volunteer, "Bo"), add_election("General", 1000))
    expect database_refuses("gift_keeps_its_terms", "update gift set received_on = '2027-01-06'")
    expect database_refuses("part_follows_agreements", "update gift set donor_id = 2")
    expect database_refuses("gift_keeps_its_terms", "update gift set election_id = 2")
    expect database_refuses_together("gift_keeps_its_terms", [
      "update gift set cents = 1",
      "update part set cents = 1",
    ])
    expect database_refuses_together("part_is_kept", ["delete from part", "delete from gift"])

    expect treasurer().post("/gifts/{gift}/void", "").status() == 200
    expect database_refuses("gift_keeps_its_terms", "update gift set voided_by = null")
  })
}

test "a voided gift stops counting for everyone who had a part of it" {
  with_campaign(volunteer => {
    (ann, bo) = (enter_donor(volunteer, "Ann"), enter_donor(volunteer, "Bo"))
    _ = marry(volunteer, ann, bo)
    mistake = give(volunteer, ann, 2000, "2027-01-05")
    later = give(volunteer, bo, 900, "2027-01-06")
    reattribute(volunteer, mistake, ann, bo, 500)
    expect open_refunds() == [(mistake, 500), (later, 400)]

    expect volunteer.post("/gifts/{mistake}/void", "").status() == 403
    expect treasurer().post("/gifts/{mistake}/void", "").int_at("voided_by") == 1
    expect open_refunds() == []
    expect refusal(propose_move(volunteer, mistake, ann, bo, 1)) == "409 void"
  })
}

test "a gift that has been partly refunded can't be voided" {
  with_campaign(volunteer => {
    gift = give(volunteer, enter_donor(volunteer, "Ann"), 2000, "2027-01-05")
    _ = pay(1, "2027-01-06")
    expect refusal(treasurer().post("/gifts/{gift}/void", "")) == "409 refunded"
  })
}
