// What the campaign holds of people's gifts. Previews and the list of duplicates work from these
// totals, so that they needn't write anything or wait their turn.
import sql { Row }
import ./ids { DonorId, ElectionId }
import ./limits
import ./values { Cents }

// What's held under one record for one election.
pub data Balance is Row {
  donor_id: DonorId,
  person_id: DonorId,
  election_id: ElectionId,
  limit_cents: Cents,
  held_cents: Int,
}

pub fn rows() -> sql.Rows<Balance> {
  """
    select donor.id as donor_id, donor.person_id, election.id as election_id, election.limit_cents,
      sum(part.cents - part.refunded_cents)::bigint as held_cents
    from donor
    join part on part.donor_id = donor.id
    join gift on gift.id = part.gift_id
    join election on election.id = gift.election_id
    where gift.voided_by is null
    group by donor.id, donor.person_id, election.id
    """
}

// What the open refund tasks would total, if these were all of one person's balances.
pub fn excess(balances: [Balance]) -> Int {
  balances
    .group_by(balance => (balance.election_id, balance.limit_cents))
    .map(((_, limit), group) => limits.excess(group.sum(balance => balance.held_cents), limit))
    .sum()
}

// What's held under all of a person's records for one election.
pub data Total is Row {
  person_id: DonorId,
  election_id: ElectionId,
  limit_cents: Cents,
  held_cents: Int,
}

// Takes two people's totals, and returns how much the open refund tasks would rise if they were
// one.
pub fn new_excess(one: [Total], other: [Total]) -> Int {
  one.sum(own => match other.first_where(total => total.election_id == own.election_id) {
    some(theirs) => limits.new_excess(own.held_cents, theirs.held_cents, own.limit_cents)
    none => 0
  })
}
