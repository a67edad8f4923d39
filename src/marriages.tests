import keys
import server/scenarios
import ./scene {
  approve, created, database_refuses, distinguish, enact, enter_donor, give, marry, open_refunds,
  parts_shown, propose_merge, reattribute, refusal, test_keys, treasurer, with_campaign,
  with_three_donors,
}

with scenarios
with Keys, keys.KeyChecks = test_keys()

test "a marriage is between two people, and is recorded once" {
  with_campaign(volunteer => {
    (ann, annie) = (enter_donor(volunteer, "Ann"), enter_donor(volunteer, "Annie"))
    bo = enter_donor(volunteer, "Bo")
    enact(propose_merge(volunteer, ann, [annie]))
    expect refusal(marry(volunteer, ann, annie)) == "409 same_person"
    expect database_refuses(
      "spouses_are_two_people",
      "insert into marriage (donor_id, spouse_id) values ({ann}, {annie})",
    )
    expect marry(volunteer, annie, bo).status() == 201
    expect refusal(marry(volunteer, bo, ann)) == "409 married"
    expect refusal(propose_merge(volunteer, bo, [ann])) == "409 married"
  })
}

test "spouses can't be merged unless the treasurer removes their marriage" {
  with_campaign(volunteer => {
    (ann, bo) = (enter_donor(volunteer, "Ann"), enter_donor(volunteer, "Bo"))
    proposal = created(propose_merge(volunteer, ann, [bo]))
    marriage = created(marry(volunteer, ann, bo))
    expect refusal(approve(proposal)) == "409 married"
    expect database_refuses(
      "spouses_are_two_people",
      "update donor set kept_id = {ann}, merged_into = {ann} where id = {bo}",
    )
    expect volunteer.delete("/marriages/{marriage}").status() == 403
    expect treasurer().delete("/marriages/{marriage}").status() == 204
    expect approve(proposal).status() == 200
  })
}

test "a merge can leave a couple with two marriages, and either keeps them from being merged" {
  with_three_donors(volunteer => {
    _ = (created(marry(volunteer, 1, 2)), created(marry(volunteer, 3, 1)))
    enact(propose_merge(volunteer, 2, [3]))
    expect volunteer.get("/donors/1").json_at("spouses")
      == `[{"marriage_id":1,"person_id":2,"name":"Bob Lee"},`
        + `{"marriage_id":2,"person_id":2,"name":"Bob Lee"}]`

    expect treasurer().delete("/marriages/1").status() == 204
    expect treasurer().delete("/marriages/1").status() == 404
    expect refusal(propose_merge(volunteer, 1, [2])) == "409 married"
  })
}

test "removing a marriage leaves the couple's distinction, and what was moved between them" {
  with_three_donors(volunteer => {
    _ = (created(distinguish(treasurer(), 1, 2)), created(marry(volunteer, 1, 2)))
    gift = give(volunteer, 1, 150_000, "2026-05-01")
    reattribute(volunteer, gift, 1, 2, 50_000)
    expect open_refunds() == []

    expect treasurer().delete("/marriages/1").status() == 204
    view = volunteer.get("/donors/1")
    expect view.json_at("spouses") == "[]" and view.int_at("distinct_from.0.person_id") == 2
    expect parts_shown(gift) == [(1, 100_000), (2, 50_000)]
  })
}
