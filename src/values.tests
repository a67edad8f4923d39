import keys
import server/scenarios
import ./scene { distinguish, test_keys, treasurer, with_three_donors }

with scenarios
with Keys, keys.KeyChecks = test_keys()

test "a name, an address or a reason that can't be seen is blank" {
  with_three_donors(volunteer => {
    expect volunteer.post("/donors", `{"name":"\u200b"}`).status() == 400
    expect volunteer.patch("/donors/2", `{"address":"\u2060 \u00ad"}`).status() == 400
    expect volunteer.get("/donors/2").text_at("missing_details.0") == "address"
    expect distinguish(treasurer(), 1, 2, "\u{200b}").status() == 400
  })
}
