import keys
import server/scenarios
import ./scene { agree, created, propose_merge, refusal, test_keys, treasurer, with_three_donors }

with scenarios
with Keys, keys.KeyChecks = test_keys()

test "a merge takes no agreement, and once it's rejected it's listed only as that" {
  with_three_donors(volunteer => {
    merge = created(propose_merge(volunteer, 1, [2]))
    expect refusal(agree(volunteer, merge, 2, "2026-05-02")) == "409 not_a_reattribution"

    expect treasurer().post("/proposals/{merge}/reject", "").status() == 200
    expect refusal(agree(volunteer, merge, 2, "2026-05-02")) == "409 already_decided"

    rejected = volunteer.get("/proposals?status=rejected")
    expect rejected.int_at("items.size") == 1 and rejected.int_at("items.0.id") == merge
    expect volunteer.get("/proposals?status=approved").json_at("items") == "[]"
  })
}
