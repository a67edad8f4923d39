import json
import keys
import server/scenarios { Reply, TestClient }
import ./scene {
  created, during_long_change, enact, enter_donor, entries, file_through, give, marry, new_deputy,
  pay, propose_merge, propose_move, propose_separation, reattribute, refusal, send_gift, test_keys,
  treasurer, with_campaign, with_three_donors,
}

with scenarios
with Keys, keys.KeyChecks = test_keys()

test "a correction changes just the details that it names" {
  with_campaign(volunteer => {
    ann = enter_donor(volunteer, "Ann Lee")
    expect volunteer.patch("/donors/{ann}", `{"address":"1 Elm St","employer":"Acme"}`).status()
      == 200

    corrected = volunteer.patch("/donors/{ann}", `{"employer":null}`)
    expect corrected.body == `{"id":1,"person_id":1,"name":"Ann Lee","address":"1 Elm St"}`
    expect volunteer.patch("/donors/{ann}", `{"address":" "}`).status() == 400
    expect volunteer.patch("/donors/{ann}", `{"person_id":2}`).status() == 400
    expect volunteer.patch("/donors/9", `{"name":"Nobody"}`).status() == 404
  })
}

test "an empty correction changes nothing, and a name can't be cleared" {
  with_three_donors(volunteer => {
    _ = give(volunteer, 1, 150_000, "2026-05-01")
    before = volunteer.get("/donors/1").body
    expect volunteer.patch("/donors/1", `{}`).status() == 200
    expect volunteer.patch("/donors/1", `{"name":null}`).status() == 400
    expect volunteer.get("/donors/1").body == before
    expect volunteer.patch("/donors/9", `{"name":null}`).status() == 404
  })
}

fn rename(by: TestClient, donor: Int, name: Str) -> Reply {
  by.patch("/donors/{donor}", json.object().put("name", name).finish())
}

test "once a name is reported only a treasurer may change it, and anyone the other details" {
  with_campaign(volunteer => {
    ann = enter_donor(volunteer, "An Lee")
    _ = give(volunteer, ann, 100, "2026-03-01")
    expect rename(volunteer, ann, "Ann Lee").status() == 200
    report = created(file_through("2026-06-30"))

    path = "/donors/{ann}"
    before = volunteer.get(path).body
    expect refusal(volunteer.patch(path, `{"name":"Bo Lee","employer":"Acme"}`))
      == "403 name_is_reported"
    for name in ["ann lee", "Ann Lee "] { expect rename(volunteer, ann, name).status() == 403 }
    expect volunteer.get(path).body == before and entries(report) == []

    expect volunteer.patch(path, `{"name":"Ann Lee","employer":"Acme"}`).status() == 200
    expect entries(report).size == 2
    expect rename(treasurer(), ann, "Anne Lee").status() == 200
    expect entries(report).size == 4
    expect rename(new_deputy(), ann, "Annie Lee").status() == 200
  })
}

test "each record of a person keeps its name for just as long as a report has a line for them" {
  with_campaign(volunteer => {
    (ann, annie) = (enter_donor(volunteer, "Ann"), enter_donor(volunteer, "Annie"))
    cy = enter_donor(volunteer, "Cy")
    gift = give(volunteer, ann, 100, "2026-03-01")
    _ = give(volunteer, cy, 100, "2026-07-01")
    _ = created(file_through("2026-06-30"))
    enact(propose_merge(volunteer, ann, [annie]))

    expect refusal(rename(volunteer, annie, "Ann")) == "403 name_is_reported"
    expect rename(volunteer, annie, "Annie").status() == 200
    expect rename(volunteer, cy, "Cyrus").status() == 200

    expect treasurer().post("/gifts/{gift}/void", "").status() == 200
    expect rename(volunteer, ann, "Anne").status() == 200
  })
}

test "a line that an amendment adds counts as reported, and one that it removes doesn't" {
  with_campaign(volunteer => {
    (ann, bo) = (enter_donor(volunteer, "Ann"), enter_donor(volunteer, "Bo"))
    _ = (created(marry(volunteer, ann, bo)), created(file_through("2026-06-30")))
    gift = give(volunteer, ann, 100, "2026-06-30")
    expect [ann, bo].map(donor => rename(volunteer, donor, "Cy").status()) == [403, 200]

    reattribute(volunteer, gift, ann, bo, 100)
    expect [ann, bo].map(donor => rename(volunteer, donor, "Di").status()) == [200, 403]
  })
}

test "a volunteer's change of name that waits behind a report is refused" {
  filer = each(0, 1)
  with_campaign(volunteer => {
    ann = enter_donor(volunteer, "Ann")
    _ = give(volunteer, ann, 100, "2026-03-01")
    statuses = during_long_change(2, i => {
      if i == filer {
        file_through("2026-06-30").status()
      } else {
        rename(volunteer, ann, "Bo").status()
      }
    })

    expect statuses == if filer == 0 { [201, 403] } else { [200, 201] }
    expect entries(1) == []
  })
}

test "while a refund is owed, only a treasurer may change who it goes to" {
  with_three_donors(volunteer => {
    _ = give(volunteer, 1, 150_000, "2026-05-01")
    before = volunteer.get("/donors/1").body
    for body in [
      `{"name":"Vic Tor"}`,
      `{"address":"9 Pine St","employer":"Acme"}`,
      `{"address":null}`,
    ] {
      expect refusal(volunteer.patch("/donors/1", body)) == "403 needs_treasurer"
    }

    expect volunteer.get("/donors/1").body == before
    same = `{"name":"Ann Lee","address":"1 Elm St","employer":"Acme"}`
    expect volunteer.patch("/donors/1", same).text_at("employer") == "Acme"

    _ = created(file_through("2026-05-31"))
    expect refusal(rename(volunteer, 1, "Vic Tor")) == "403 name_is_reported"

    expect treasurer().patch("/donors/1", `{"address":"2 Oak St"}`).status() == 200
    expect pay(1, "2026-06-01").json_at("paid_to") == `{"name":"Ann Lee","address":"2 Oak St"}`
    expect volunteer.patch("/donors/1", `{"address":"9 Pine St"}`).status() == 200
  })
}

test "while a merge is pending, a volunteer can't change the name that it would go ahead under" {
  with_three_donors(volunteer => {
    _ = (give(volunteer, 1, 50_000, "2026-05-01"), created(file_through("2026-06-30")))
    proposal = created(propose_merge(volunteer, 2, [1]))
    for body in [`{"name":"Vic Tor"}`, `{"address":"9 Pine St"}`] {
      expect refusal(volunteer.patch("/donors/2", body)) == "403 needs_treasurer"
    }

    expect rename(volunteer, 3, "Cyrus Fox").status() == 200
    expect treasurer().post("/proposals/{proposal}/reject", "").status() == 200
    expect rename(volunteer, 2, "Vic Tor").status() == 200
  })
}

table Wait      | people: [Int] {
  refund        | [1]
  merge         | [2, 3, 4]
  separation    | [3]
  reattribution | [1, 2]
}

test "a volunteer can change no name or address of just the people who wait for the treasurer" {
  wait = each(Wait.all)
  with_campaign(volunteer => {
    // Records 1 to 4 are people, and records 5 to 8 are merged into them in that order.
    for _ in 1..=8 { _ = enter_donor(volunteer, "Ann", "1 Elm St") }

    for kept in 1..=4 { enact(propose_merge(volunteer, kept, [kept + 4])) }
    _ = created(marry(volunteer, 1, 2))
    gift = give(volunteer, 5, if wait == :refund { 1001 } else { 1000 }, "2026-05-01")
    match wait {
      :refund => {}
      :merge => _ = created(propose_merge(volunteer, 2, [3, 4]))
      :separation => _ = created(propose_separation(volunteer, 7, 3))
      :reattribution => _ = created(propose_move(volunteer, gift, 5, 6, 4))
    }

    for donor in 1..=8 {
      path = "/donors/{donor}"
      expect volunteer.patch(path, `{"name":"Ann","occupation":"Cook"}`).status() == 200
      for body in [`{"name":"ann"}`, `{"address":"1 Elm St "}`, `{"address":null}`] {
        before = volunteer.get(path)
        changed = volunteer.patch(path, body)
        if wait.people.has(before.int_at("id")) {
          expect refusal(changed) == "403 needs_treasurer"
          expect volunteer.get(path).body == before.body
        } else {
          expect changed.status() == 200
        }
      }
    }
  })
}

test "a volunteer's change of address that waits behind an excess or a proposal is refused" {
  (is_gift, first) = (each(false, true), each(0, 1))
  with_three_donors(volunteer => {
    statuses = during_long_change(2, i => {
      if i != first {
        volunteer.patch("/donors/1", `{"address":"9 Pine St"}`).status()
      } else if is_gift {
        send_gift(treasurer(), 1, 150_000, "2026-05-01").status()
      } else {
        propose_merge(treasurer(), 1, [2]).status()
      }
    })

    expect statuses == if first == 0 { [201, 403] } else { [200, 201] }
  })
}
