import keys
import server/scenarios
import server/test_db
import ./ids { GiftId }
import ./scene {
  agree, created, propose_merge, refusal, test_keys, treasurer, with_campaign, with_three_donors,
}

with scenarios
with Keys, keys.KeyChecks = test_keys()

test "a merge takes no agreement, and once it's rejected it's listed only as that" {
  with_three_donors(volunteer => {
    merge = created(propose_merge(volunteer, 1, [2]))
    expect refusal(agree(volunteer, merge, 2, "2026-05-02")) == "409 not_a_reattribution"

    expect treasurer().post("/proposals/{merge}/reject", "").status() == 200
    expect refusal(agree(volunteer, merge, 2, "2026-05-02")) == "409 already_decided"

    rejected = volunteer.get("/proposals?status=rejected")
    expect rejected.int_at("items.size") == 1 and rejected.int_at("items.0.id") == merge
    expect volunteer.get("/proposals?status=approved").json_at("items") == "[]"
  })
}

// Don't add an `else` or a `..` here. If a new kind or field names a record, `named_records` and
// the test below need it too.
fn Change.records(self) -> List<DonorId> {
  match self {
    :merge(Merge { keep_id, duplicate_ids }) => duplicate_ids + [keep_id]
    :separation(Separation { donor_id, from_id }) => [donor_id, from_id]
    :reattribution(Reattribution { gift_id: _, from_id, to_id, cents: _ }) => [from_id, to_id]
  }
}

test "the database finds each record that a saved change names, and none of its other numbers" {
  (ann, bo, cy) = (DonorId(1), DonorId(2), DonorId(3))
  changes: List<Change> = [
    :merge(Merge { keep_id: ann, duplicate_ids: [bo, cy] }),
    :separation(Separation { donor_id: ann, from_id: bo }),
    :reattribution(Reattribution { gift_id: GiftId(4), from_id: ann, to_id: bo, cents: 5 }),
  ]
  with_campaign(_ => {
    with db.Pool = db.new_pool(), db.Db = test_db.of_scene() {
      for change in changes {
        found = db.all<DonorId>("""
          select jsonb_array_elements_text({named_records})::bigint
          from (select {json.AsText(change)}::jsonb as change) saved
          """)
        expect found.sorted() == change.records().sorted()
      }
    }
  })
}
