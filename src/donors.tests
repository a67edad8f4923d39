import keys
import server/scenarios
import ./scene { enter_donor, test_keys, with_campaign }

with scenarios
with Keys, keys.KeyChecks = test_keys()

test "a correction changes just the details that it names" {
  with_campaign(volunteer => {
    ann = enter_donor(volunteer, "Ann Lee")
    expect volunteer.patch("/donors/{ann}", `{"address":"1 Elm St","employer":"Acme"}`).status()
      == 200

    corrected = volunteer.patch("/donors/{ann}", `{"employer":null}`)
    expect corrected.body == `{"id":1,"person_id":1,"name":"Ann Lee","address":"1 Elm St"}`
    expect volunteer.patch("/donors/{ann}", `{"address":" "}`).status() == 400
    expect volunteer.patch("/donors/{ann}", `{"person_id":2}`).status() == 400
    expect volunteer.patch("/donors/9", `{"name":"Nobody"}`).status() == 404
  })
}

test "donors are found by part of a name, or by lacking a detail" {
  with_campaign(volunteer => {
    (ann, bo) = (enter_donor(volunteer, "Ann Lee"), enter_donor(volunteer, "Bo Park"))
    _ = volunteer.patch(
      "/donors/{ann}",
      `{"address":"1 Elm St","occupation":"Cook","employer":"Acme"}`,
    )

    for (query, id) in [
      ("name=LEE", ann),
      ("missing_details=true", bo),
      ("missing_details=false", ann),
    ] {
      found = volunteer.get("/donors?{query}")
      expect found.int_at("items.size") == 1 and found.int_at("items.0.id") == id
    }

    expect volunteer.get("/donors?name=%25").int_at("items.size") == 0
  })
}
