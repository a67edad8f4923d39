import keys
import server/scenarios
import ./scene {
  enact, enter_donor, found_by, propose_merge, test_keys, with_campaign, with_three_donors,
}

with scenarios
with Keys, keys.KeyChecks = test_keys()

test "donors are found by part of a name, or by lacking a detail" {
  with_campaign(volunteer => {
    (ann, bo) = (enter_donor(volunteer, "Ann Lee"), enter_donor(volunteer, "Bo Park"))
    _ = volunteer.patch(
      "/donors/{ann}",
      `{"address":"1 Elm St","occupation":"Cook","employer":"Acme"}`,
    )

    for (query, id) in [
      ("name=LEE", ann),
      ("missing_details=true", bo),
      ("missing_details=false", ann),
    ] {
      found = volunteer.get("/donors?{query}")
      expect found.int_at("items.size") == 1 and found.int_at("items.0.id") == id
    }

    expect volunteer.get("/donors?name=%25").int_at("items.size") == 0
  })
}

test "a person is found if each word of the query begins a word in one of their names" {
  with_campaign(volunteer => {
    for name in ["Dr. Ann O'Neil", "Annie Park", "Renée Lee", "LEE, RENEE", "???"] {
      _ = enter_donor(volunteer, name)
    }

    enact(propose_merge(volunteer, 1, [2]))
    for query in ["oneil an", "O’Neil, Ánn", "dr ann", "park a a", "neil", "nie Pa"] {
      expect found_by(query) == [1]
    }

    for query in ["lee ren", "RENÉE"] { expect found_by(query) == [3, 4] }
    for query in ["oneil park", "neil ann", "mr ann", "!", "%"] { expect found_by(query) == [] }
    expect found_by("??") == [5]
    expect volunteer.get("/donors?name=lee+ren&missing_details=false").int_at("items.size") == 0
  })
}

test "a search's name may have 300 characters, and no more" {
  with_three_donors(volunteer => {
    expect found_by("é".repeat(300)) == []
    for name in ["é".repeat(301), "a".repeat(8000)] {
      expect volunteer.get("/donors?name={name.percent_encode()}").status() == 400
    }
  })
}

test "an empty search or a space finds every full name, and an invisible one finds nobody" {
  with_three_donors(volunteer => {
    for name in ["", " "] { expect found_by(name) == [1, 2, 3] }

    unseen = volunteer.get("/donors?name={"\u{200b}".percent_encode()}")
    expect unseen.status() == 200 and unseen.json_at("items") == "[]"
  })
}
