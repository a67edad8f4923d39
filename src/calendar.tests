import json
import keys
import server/scenarios
import ./scene {
  agree, created, file_through, give, marry, pay, propose_move, refusal, send_gift, test_keys,
  with_three_donors,
}

with scenarios
with Keys, keys.KeyChecks = test_keys()

test "a gift, a pledge or a report with a mistyped year is refused, and isn't saved" {
  with_three_donors(volunteer => {
    for day in ["0026-06-01", "1999-12-31"] {
      expect send_gift(volunteer, 1, 50_000, day).status() == 400
    }

    pledge = `{"donor_id":1,"election_id":1,"cents":100,"due_on":"0026-06-01"}`
    expect volunteer.post("/pledges", pledge).status() == 400
    expect file_through("1926-12-31").status() == 400

    for list in ["/gifts", "/reports"] { expect volunteer.get(list).int_at("items.size") == 0 }
    expect volunteer.get("/donors/1").int_at("pledges.size") == 0
    expect give(volunteer, 1, 50_000, "2000-01-01") == 1
  })
}

type Dated = gift | pledge | agreement | payment | report

test "each date that a body can have is taken from 2000-01-01, and any earlier one gets 400" {
  dated = each(Dated.all)
  with_three_donors(volunteer => {
    // With the earliest gift, an agreement may otherwise be signed in 1999.
    _ = (created(marry(volunteer, 1, 2)), give(volunteer, 1, 150_000, "2000-01-01"))
    proposal = created(propose_move(volunteer, 1, 1, 2, 100))

    // The last comes when the task is paid, the agreement is recorded or the report is filed.
    for day in [
      "0001-01-01", "0026-06-01", "0206-06-01", "1999-12-31", "2000-01-01", "1926-06-01",
    ] {
      pledge = json.object().put("donor_id", 1).put("election_id", 1).put("cents", 1)
      reply = match dated {
        :gift => send_gift(volunteer, 1, 100, day)
        :pledge => volunteer.post("/pledges", pledge.put("due_on", day).finish())
        :agreement => agree(volunteer, proposal, 2, day)
        :payment => pay(1, day)
        :report => file_through(day)
      }

      if day < "2000" { expect reply.status() == 400 } else { expect reply.status() is 200 | 201 }
    }
  })
}

test "an early date is refused before an unknown id, and so is an agreement's future one" {
  with_three_donors(volunteer => {
    expect refusal(pay(9, "1999-12-31")) == "400 before_gift"
    for day in ["2026-06-01", "2999-01-01"] { expect pay(9, day).status() == 404 }

    expect refusal(agree(volunteer, 9, 2, "1999-12-31")) == "400 before_gift"
    expect agree(volunteer, 9, 2, "2026-06-01").status() == 404
    expect refusal(agree(volunteer, 9, 2, "2999-01-01")) == "400 future_date"
  })
}
