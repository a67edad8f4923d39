// Merging donor records into one person, and separating them again. Only the records' links change,
// and nothing that was entered under them, so a separation undoes a merge exactly.
import error
import sql
import server/db { Tx }
import ./donors
import ./ids { DonorId }
import ./ties

type Duplicates = List<DonorId> where 1 <= it.size <= 100

pub data Merge { keep_id: DonorId, duplicate_ids: Duplicates }

// The records that a saved `Merge` names, for `proposals.named_records`.
pub const merge_records: Sql = "(change->'duplicate_ids') || (change->'keep_id')"

pub fn Merge.everyone(self) -> List<DonorId> { @duplicate_ids + [@keep_id] }

pub fn Merge.verify(self, edit tx: Tx) {
  everyone = @everyone()
  error.check(Set.of(everyone).size == everyone.size, "A donor is named twice.", code: "same_donor")
  for id in everyone {
    if donors.find(edit tx, id).merged_into is some(other) {
      fail error.conflict("Donor {id} is already merged into {other}.", code: "already_merged")
    }
  }

  if ties.any_among(edit tx, :marriage, everyone) {
    fail error.conflict("Two of those donors are married to each other.", code: "married")
  }

  if ties.any_among(edit tx, :distinction, everyone) {
    fail error.conflict("Two of those donors are recorded as different.", code: "distinct")
  }
}

// Returns the people whom it touched.
pub fn Merge.apply(self, edit tx: Tx) -> List<DonorId> {
  @verify(edit tx)
  tx.execute("""
    update donor set kept_id = {@keep_id}, merged_into = coalesce(merged_into, {@keep_id})
    where person_id = any({@duplicate_ids})
    """)
  [@keep_id]
}

// It names both ends of the merge, so that a proposal that has waited can't undo a different one.
pub data Separation { donor_id: DonorId, from_id: DonorId }

// The records that a saved `Separation` names, for `proposals.named_records`.
pub const separation_records: Sql = "jsonb_build_array(change->'donor_id', change->'from_id')"

pub fn Separation.verify(self, edit tx: Tx) {
  if donors.find(edit tx, @donor_id).merged_into != @from_id {
    fail error.conflict("Donor {@donor_id} isn't merged into {@from_id}.", code: "not_merged")
  }
}

// The record leaves with any that had been merged into it.
pub fn Separation.followers(self, edit tx: Tx) -> List<DonorId> {
  tx.all<DonorId>("""
    with recursive leaving as (
      select id from donor where id = {@donor_id}
      union
      select donor.id from donor join leaving on donor.merged_into = leaving.id)
    select id from leaving where id <> {@donor_id}
    """)
}

// Returns the people whom it touched.
pub fn Separation.apply(self, edit tx: Tx) -> List<DonorId> {
  @verify(edit tx)
  followers = @followers(edit tx)
  tx.execute("update donor set kept_id = null, merged_into = null where id = {@donor_id}")
  tx.execute("update donor set kept_id = {@donor_id} where id = any({followers})")
  [@donor_id, donors.find(edit tx, @from_id).person_id]
}
