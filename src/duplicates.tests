import keys
import tasks
import server/scenarios { Reply, TestClient, set_peer }
import ./scene {
  add_election, approve, created, distinguish, enact, enter_donor, found_by, give, marry, pay,
  paths_in, preview, propose_merge, propose_separation, refusal, set_limit, test_keys, treasurer,
  with_campaign, with_three_donors,
}

with scenarios
with Keys, keys.KeyChecks = test_keys()

// Returns each pair as in "1 2 weak 500".
fn pairs_on(page: Reply) -> List<Text> {
  paths_in(page, "items").map(at => {
    ids = "{page.int_at("{at}.people.0.id")} {page.int_at("{at}.people.1.id")}"
    "{ids} {page.text_at("{at}.match")} {page.int_at("{at}.new_excess_cents")}"
  })
}

fn listed(query: Str = "") -> List<Text> { pairs_on(treasurer().get("/duplicates?{query}")) }

test "three small donors are listed in pairs, until they're merged" {
  with_campaign(volunteer => {
    for name in ["Ann Lee", "Annie Lee", "A. Lee"] {
      _ = give(volunteer, enter_donor(volunteer, name), 400, "2026-05-01")
    }

    all: List<Text> = ["1 2 weak 0", "1 3 weak 0", "2 3 weak 0"]
    expect pairs_on(volunteer.get("/duplicates")) == all

    rejected = created(propose_merge(volunteer, 1, [2]))
    expect treasurer().post("/proposals/{rejected}/reject", "").status() == 200
    merge = created(propose_merge(volunteer, 1, [2, 3]))
    expect listed() == all
    expect approve(merge).status() == 200
    expect volunteer.get("/duplicates").body == `{"items":[]}`
  })
}

test "a name with an invisible character in it is matched and found, and reads as it was sent" {
  with_three_donors(volunteer => {
    name: Str = "Ann L\u{ad}ee"
    expect volunteer.get("/donors/{enter_donor(volunteer, name, "1 Elm St")}").text_at("name")
      == name
    expect listed() == ["1 4 strong 0"]
    expect found_by("ann lee") == [1, 4]
  })
}

test "names match however they were written, and still read as they were entered" {
  with_campaign(volunteer => {
    entered: List<(Str, Str)> = [
      ("José O'Neil", "12 Elm Street"),
      ("ONEIL, JOSE M.", "12 elm st."),
      ("Dr. Jose O’Neil, Jr.", "9 Oak Rd"),
      ("J. O'Neil", "7 Pine Ave"),
      ("Joan O'Neil", "12 Elm St"),
    ]
    for (name, address) in entered { _ = enter_donor(volunteer, name, address) }
    for _ in 0..2 { _ = enter_donor(volunteer, "???") }

    expect listed() == ["1 2 strong 0", "1 3 weak 0", "2 3 weak 0"]
    expect found_by("oneil jos") == [1, 2, 3] and found_by("???") == [6, 7]
    for at, (name, _) in entered {
      expect volunteer.get("/donors/{at + 1}").text_at("name") == name
    }
  })
}

test "new excess covers every election, and follows payments, limits and voids" {
  with_campaign(volunteer => {
    general = add_election("General", 1000)
    for _ in 0..2 { _ = enter_donor(volunteer, "Ann Lee") }
    _ = (give(volunteer, 1, 1200, "2026-05-01"), give(volunteer, 1, 700, "2026-05-01", general))
    _ = give(volunteer, 2, 300, "2026-05-01")
    last = give(volunteer, 2, 500, "2026-05-01", general)
    expect listed() == ["1 2 weak 500"]

    expect pay(1, "2026-06-01").int_at("cents") == 200
    expect listed() == ["1 2 weak 500"]

    set_limit(1200)
    expect listed() == ["1 2 weak 300"]

    expect treasurer().post("/gifts/{last}/void", "").status() == 200
    expect listed() == ["1 2 weak 100"]
  })
}

fn enter_four_bo_rays(by: TestClient) {
  for _ in 0..2 {
    _ = give(by, enter_donor(by, "Bo Ray", "1 Elm St"), 100, "2026-05-01")
  }

  _ = give(by, enter_donor(by, "Bo Ray", "2 Oak St"), 950, "2026-05-01")
  _ = give(by, enter_donor(by, "Bo Ray"), 600, "2026-05-01")
}

test "strong pairs come first, then larger new excess, then lower ids, on pages of any size" {
  with_campaign(volunteer => {
    enter_four_bo_rays(volunteer)
    all: List<Text> = [
      "1 2 strong 0", "3 4 weak 550", "1 3 weak 50", "2 3 weak 50", "1 4 weak 0", "2 4 weak 0",
    ]
    expect listed() == all

    var after = ""
    for at, pair in all {
      page = volunteer.get("/duplicates?limit=1&after={after}")
      expect pairs_on(page) == [pair] and page.contains(`"next"`) == (at < 5)
      if at < 5 { after = page.text_at("next") }
    }

    expect listed("donor_id=4") == ["3 4 weak 550", "1 4 weak 0", "2 4 weak 0"]
    expect volunteer.get("/duplicates?donor_id=9").status() == 404
  })
}

test "paging goes on past a pair that was merged, and refuses what the other lists do" {
  with_campaign(volunteer => {
    enter_four_bo_rays(volunteer)
    next = volunteer.get("/duplicates?limit=1").text_at("next")
    enact(propose_merge(volunteer, 1, [2]))
    expect listed("after={next}") == ["3 4 weak 550", "1 3 weak 150", "1 4 weak 0"]

    of_gifts = volunteer.get("/gifts?limit=1").text_at("next")
    for query in ["limit=0", "limit=501", "after=1", "after={next}x", "after={of_gifts}"] {
      for path in ["/duplicates", "/donors"] {
        expect volunteer.get("{path}?{query}").status() == 400
      }
    }
  })
}

test "people who are recorded as different aren't listed or merged, whichever records they have" {
  with_campaign(volunteer => {
    for _ in 0..3 { _ = enter_donor(volunteer, "Al Fox") }
    pending = created(propose_merge(volunteer, 1, [2]))
    expect distinguish(volunteer, 1, 2).status() == 403
    distinction = created(distinguish(treasurer(), 1, 2))
    expect refusal(distinguish(treasurer(), 2, 1)) == "409 distinct"
    expect listed() == ["1 3 weak 0", "2 3 weak 0"]
    for reply in [
      preview(volunteer, pending),
      approve(pending),
      propose_merge(volunteer, 3, [1, 2]),
    ] {
      expect refusal(reply) == "409 distinct"
    }

    enact(propose_merge(volunteer, 3, [2]))
    expect listed() == []
    expect volunteer.get("/donors/1").int_at("distinct_from.0.person_id") == 3
    expect refusal(propose_merge(volunteer, 1, [3])) == "409 distinct"
    expect refusal(distinguish(treasurer(), 2, 3)) == "409 same_person"

    enact(propose_separation(volunteer, 2, 3))
    expect listed() == ["1 3 weak 0", "2 3 weak 0"]
    expect treasurer().delete("/distinctions/{distinction}").status() == 204
    expect approve(pending).status() == 200
  })
}

test "people match by any of their records as those now stand, unless they're married" {
  with_campaign(volunteer => {
    _ = enter_donor(volunteer, "Ann Lee", "1 Elm St")
    for name in ["Ann Park", "A. Park"] { _ = enter_donor(volunteer, name, "2 Oak St") }
    enact(propose_merge(volunteer, 1, [2]))
    expect listed() == ["1 3 strong 0"] and listed("donor_id=2") == listed()

    people = volunteer.get("/duplicates").json_at("items.0.people")
    expect people == volunteer.get("/donors").json_at("items")
    expect people.starts_with(`[{"id":1,"name":"Ann Lee","address":"1 Elm St"}`)

    expect volunteer.patch("/donors/3", `{"address":"5 Pine St"}`).status() == 200
    expect listed() == []
    expect volunteer.patch("/donors/3", `{"address":null}`).status() == 200
    expect listed() == ["1 3 weak 0"]
    _ = created(marry(volunteer, 2, 3))
    expect listed() == []
  })
}

test "people who were separated are listed again" {
  with_campaign(volunteer => {
    for name in ["Ann Lee", "Annie Lee"] {
      _ = give(volunteer, enter_donor(volunteer, name), 800, "2026-05-01")
    }

    enact(propose_merge(volunteer, 1, [2]))
    enact(propose_separation(volunteer, 2, 1))
    expect listed() == ["1 2 weak 600"]
    for id in [1, 2] {
      expect volunteer.get("/donors/{id}").json_at("distinct_from") == "[]"
    }
  })
}

test "a list that's read during a merge is wholly from before it, or wholly from after" {
  with_campaign(volunteer => {
    enter_four_bo_rays(volunteer)
    merge = created(propose_merge(volunteer, 1, [3]))
    before = volunteer.get("/duplicates").body

    set_peer("sql", :slow(20ms))
    (_, seen) = tasks.all(
      () => approve(merge).status(),
      () => tasks.map_index(40, i => {
        _ = tasks.sleep(50ms * i)
        volunteer.get("/duplicates").body
      }),
    )
    expect Set.of(seen) == Set.of([before, volunteer.get("/duplicates").body])
  })
}
