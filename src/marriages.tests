import keys
import server/scenarios
import ./scene {
  approve, created, database_refuses, enact, enter_donor, marry, propose_merge, refusal, test_keys,
  treasurer, with_campaign,
}

with scenarios
with Keys, keys.KeyChecks = test_keys()

test "a marriage is between two people, and is recorded once" {
  with_campaign(volunteer => {
    (ann, annie) = (enter_donor(volunteer, "Ann"), enter_donor(volunteer, "Annie"))
    bo = enter_donor(volunteer, "Bo")
    enact(propose_merge(volunteer, ann, [annie]))
    expect refusal(marry(volunteer, ann, annie)) == "409 same_person"
    expect database_refuses(
      "spouses_are_two_people",
      "insert into marriage (donor_id, spouse_id) values ({ann}, {annie})",
    )
    expect marry(volunteer, annie, bo).status() == 201
    expect refusal(marry(volunteer, bo, ann)) == "409 married"
    expect refusal(propose_merge(volunteer, bo, [ann])) == "409 married"
  })
}

test "spouses can't be merged unless the treasurer removes their marriage" {
  with_campaign(volunteer => {
    (ann, bo) = (enter_donor(volunteer, "Ann"), enter_donor(volunteer, "Bo"))
    proposal = created(propose_merge(volunteer, ann, [bo]))
    marriage = created(marry(volunteer, ann, bo))
    expect refusal(approve(proposal)) == "409 married"
    expect database_refuses(
      "spouses_are_two_people",
      "update donor set kept_id = {ann}, merged_into = {ann} where id = {bo}",
    )
    expect volunteer.delete("/marriages/{marriage}").status() == 403
    expect treasurer().delete("/marriages/{marriage}").status() == 204
    expect approve(proposal).status() == 200
  })
}
