// A tie is a marriage or a distinction. It's between two records, and holds for whichever people
// those belong to. Either kind says that they're two people, so they can't be merged.
import error
import sql { Row }
import server/db { Tx }
import ./donors
import ./ids { DonorId }
import ./pairs { Two }

pub type Kind = marriage | distinction

// Only a distinction has a reason.
data Tie is Row { id: Int, donor_id: DonorId, other_id: DonorId, reason: Text? }

fn Kind.rows(self) -> sql.Rows<Tie> {
  match self {
    :marriage => "select id, donor_id, spouse_id as other_id, null::text as reason from marriage"
    :distinction => "select id, donor_id, other_id, reason from distinction"
  }
}

// The person at a tie's other end.
pub data Other is Row { tie_id: Int, person_id: DonorId, name: Text, reason: Text? }

// Merges can leave two people with several ties of one kind, and then this has each.
pub fn others(edit tx: Tx, kind: Kind, person_ids: [DonorId]) -> List<Other> {
  tx.all<Other>("""
    select tie.id as tie_id, other.person_id, kept.name, tie.reason
    from donor own
    join {kind.rows()} tie on tie.donor_id = own.id or tie.other_id = own.id
    join donor other
      on other.id = case when tie.donor_id = own.id then tie.other_id else tie.donor_id end
    join donor kept on kept.id = other.person_id
    where own.person_id = any({person_ids})
    order by tie.id
    """)
}

// Whether any two of those people have a tie of that kind.
pub fn any_among(edit tx: Tx, kind: Kind, person_ids: [DonorId]) -> Bool {
  others(edit tx, kind, person_ids).any(other => person_ids.has(other.person_id))
}

// A new tie needs the records of two people who have none of its kind.
pub fn verify_new(edit tx: Tx, kind: Kind, donor_id: DonorId, other_id: DonorId) {
  one = donors.find(edit tx, donor_id).person_id
  other = donors.find(edit tx, other_id).person_id
  if one == other {
    fail error.conflict("Those donors are one person.", code: "same_person")
  }

  if any_among(edit tx, kind, [one, other]) { fail already_recorded(kind) }
}

fn already_recorded(kind: Kind) -> error.Error {
  match kind {
    :marriage => error.conflict("That marriage is already recorded.", code: "married")
    :distinction =>
      error.conflict("Those donors are already recorded as different.", code: "distinct")
  }
}

// The two people of every tie in the register. This reads each tie once, where going through
// `others` would find it from both ends, and slow the list of duplicates.
pub fn all_pairs(edit tx: Tx) -> List<Two> {
  tx.all<Two>("""
    select least(one.person_id, other.person_id) as low,
      greatest(one.person_id, other.person_id) as high
    from (
      select * from {Kind.marriage.rows()} married
      union all
      select * from {Kind.distinction.rows()} different
    ) tie
    join donor one on one.id = tie.donor_id
    join donor other on other.id = tie.other_id
    """)
}
