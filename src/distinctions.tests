import keys
import tasks
import server/scenarios
import ./scene {
  approve, created, database_refuses, distinguish, during_long_change, enact, enter_donor, marry,
  propose_merge, propose_separation, refusal, test_keys, treasurer, with_campaign,
}

with scenarios
with Keys, keys.KeyChecks = test_keys()

test "only a treasurer records or removes a distinction, which needs two people and a reason" {
  with_campaign(volunteer => {
    for _ in 0..3 { _ = enter_donor(volunteer, "Al Fox") }
    enact(propose_merge(volunteer, 2, [3]))
    expect distinguish(volunteer, 1, 2).status() == 403
    expect distinguish(treasurer(), 1, 2, " ").status() == 400
    expect distinguish(treasurer(), 1, 9).status() == 404
    expect distinguish(treasurer(), 9, 1).status() == 404
    for other in [2, 3] {
      expect refusal(distinguish(treasurer(), 2, other)) == "409 same_person"
    }

    recorded = distinguish(treasurer(), 3, 1, "Father and son")
    expect recorded.status() == 201
    expect recorded.body == `{"id":1,"donor_id":3,"other_id":1,"reason":"Father and son"}`
    expect refusal(distinguish(treasurer(), 1, 2)) == "409 distinct"

    expect volunteer.delete("/distinctions/1").status() == 403
    expect treasurer().delete("/distinctions/1").status() == 204
    expect treasurer().delete("/distinctions/1").status() == 404
    expect volunteer.get("/donors/1").json_at("distinct_from") == "[]"
  })
}

test "a distinction holds for whichever people its records belong to, and leaves with them" {
  with_campaign(volunteer => {
    for name in ["Al", "Alan", "Albert", "Alfred"] { _ = enter_donor(volunteer, name) }
    _ = created(distinguish(treasurer(), 3, 1, "Cousins"))
    _ = created(distinguish(treasurer(), 1, 2, "Twins"))
    enact(propose_merge(volunteer, 2, [3]))
    enact(propose_merge(volunteer, 4, [2]))
    expect volunteer.get("/donors/1").json_at("distinct_from")
      == `[{"distinction_id":1,"person_id":4,"name":"Alfred","reason":"Cousins"},`
        + `{"distinction_id":2,"person_id":4,"name":"Alfred","reason":"Twins"}]`

    expect treasurer().delete("/distinctions/2").status() == 204
    expect refusal(propose_merge(volunteer, 1, [4])) == "409 distinct"

    enact(propose_separation(volunteer, 3, 2))
    expect volunteer.get("/donors/4").json_at("distinct_from") == "[]"
    enact(propose_merge(volunteer, 1, [4]))
    expect volunteer.get("/donors/3").text_at("distinct_from.0.name") == "Al"
  })
}

test "a merge of different people is refused, by an older rule if one applies" {
  with_campaign(volunteer => {
    for _ in 0..4 { _ = enter_donor(volunteer, "Al Fox") }
    waiting = created(propose_merge(volunteer, 3, [1, 2]))
    _ = created(distinguish(treasurer(), 1, 2))
    expect refusal(approve(waiting)) == "409 distinct"
    expect refusal(propose_merge(volunteer, 1, [2, 2])) == "400 same_donor"
    expect propose_merge(volunteer, 1, [2, 9]).status() == 404
    expect database_refuses(
      "distinct_records_are_two_people",
      """
        with approved as (update proposal set status = 'approved', decided_by = 1)
        update donor set kept_id = 3, merged_into = 3 where id in (1, 2)
        """,
    )

    _ = created(marry(volunteer, 1, 2))
    expect refusal(approve(waiting)) == "409 married"

    enact(propose_merge(volunteer, 4, [3]))
    expect refusal(approve(waiting)) == "409 already_merged"
    expect database_refuses(
      "distinct_records_are_two_people",
      "insert into distinction (donor_id, other_id, reason) values (3, 4, 'Twins')",
    )
  })
}

test "of a merge and a distinction that wait together, the second is refused" {
  merger = each(0, 1)
  with_campaign(volunteer => {
    for _ in 0..2 { _ = enter_donor(volunteer, "Al Fox") }
    merge = created(propose_merge(volunteer, 1, [2]))
    replies = during_long_change(2, i => {
      if i == merger { approve(merge) } else { distinguish(treasurer(), 1, 2) }
    })

    expect refusal(replies[1]) == if merger == 0 { "409 same_person" } else { "409 distinct" }
  })
}

test "of two merges at once that would together join different people, one is refused" {
  with_campaign(volunteer => {
    for _ in 0..3 { _ = enter_donor(volunteer, "Al Fox") }
    _ = created(distinguish(treasurer(), 1, 2))
    both = [1, 2].map(duplicate => created(propose_merge(volunteer, 3, [duplicate])))
    expect tasks.map_index(2, i => approve(both[i]).status()).sorted() == [200, 409]
  })
}
