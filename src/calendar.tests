import keys
import server/scenarios
import ./scene { file_through, give, send_gift, test_keys, with_three_donors }

with scenarios
with Keys, keys.KeyChecks = test_keys()

test "a gift, a pledge or a report with a mistyped year is refused, and isn't saved" {
  with_three_donors(volunteer => {
    for day in ["0026-06-01", "1999-12-31"] {
      expect send_gift(volunteer, 1, 50_000, day).status() == 400
    }

    pledge = `{"donor_id":1,"election_id":1,"cents":100,"due_on":"0026-06-01"}`
    expect volunteer.post("/pledges", pledge).status() == 400
    expect file_through("1926-12-31").status() == 400

    for list in ["/gifts", "/reports"] { expect volunteer.get(list).int_at("items.size") == 0 }
    expect volunteer.get("/donors/1").int_at("pledges.size") == 0
    expect give(volunteer, 1, 50_000, "2000-01-01") == 1
  })
}
