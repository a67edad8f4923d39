import keys
import server/scenarios
import ./scene {
  created, distinguish, give, marry, propose_move, test_keys, treasurer, with_three_donors,
}

with scenarios
with Keys, keys.KeyChecks = test_keys()

test "a name, an address or a reason that can't be seen is blank" {
  with_three_donors(volunteer => {
    expect volunteer.post("/donors", `{"name":"\u200b"}`).status() == 400
    expect volunteer.patch("/donors/2", `{"address":"\u2060 \u00ad"}`).status() == 400
    expect volunteer.get("/donors/2").text_at("missing_details.0") == "address"
    expect distinguish(treasurer(), 1, 2, "\u{200b}").status() == 400
  })
}

// Each text that a body can have, with TEXT in its place.
const texts: List<(Str, Str, Str)> = [
  ("POST", "/accounts", `{"name":"TEXT","role":"volunteer"}`),
  ("POST", "/elections", `{"name":"TEXT","limit_cents":1}`),
  ("POST", "/distinctions", `{"donor_id":1,"other_id":3,"reason":"TEXT"}`),
  ("POST", "/proposals/1/agreement", `{"signed_by":2,"signed_on":"2026-05-01","document":"TEXT"}`),
  ("POST", "/donors", `{"name":"TEXT"}`),
  ("POST", "/donors", `{"name":"Di","address":"TEXT"}`),
  ("POST", "/donors", `{"name":"Di","occupation":"TEXT"}`),
  ("POST", "/donors", `{"name":"Di","employer":"TEXT"}`),
  ("PATCH", "/donors/3", `{"name":"TEXT"}`),
  ("PATCH", "/donors/3", `{"address":"TEXT"}`),
  ("PATCH", "/donors/3", `{"occupation":"TEXT"}`),
  ("PATCH", "/donors/3", `{"employer":"TEXT"}`),
]

test "each text in a body needs something that can be seen, and has at most 300 characters" {
  with_three_donors(volunteer => {
    _ = (created(marry(volunteer, 1, 2)), give(volunteer, 1, 100, "2026-05-01"))
    _ = created(propose_move(volunteer, 1, 1, 2, 50))
    longest = "\u{ad}".repeat(299) + "é"
    for (method, path, body) in texts {
      for text in ["", " ", "\u{feff}", "\u{200e} \u{e0041}", longest + "\u{ad}", longest] {
        status = treasurer().call(method, path, body.replace("TEXT", text)).status()
        if text == longest { expect status is 200 | 201 } else { expect status == 400 }
      }
    }
  })
}
