// What the campaign holds of people's gifts. A preview works from these totals, so that it needn't
// write anything or wait its turn.
import sql { Row }
import ./ids { DonorId, ElectionId }
import ./limits
import ./values { Cents }

// What's held under one record for one election.
pub data Balance is Row {
  donor_id: DonorId,
  person_id: DonorId,
  election_id: ElectionId,
  limit_cents: Cents,
  held_cents: Int,
}

pub fn rows() -> sql.Rows<Balance> {
  """
    select donor.id as donor_id, donor.person_id, election.id as election_id, election.limit_cents,
      sum(part.cents - part.refunded_cents)::bigint as held_cents
    from donor
    join part on part.donor_id = donor.id
    join gift on gift.id = part.gift_id
    join election on election.id = gift.election_id
    where gift.voided_by is null
    group by donor.id, donor.person_id, election.id
    """
}

// What the open refund tasks would total, if these were all of one person's balances.
pub fn excess(balances: [Balance]) -> Int {
  balances
    .group_by(balance => (balance.election_id, balance.limit_cents))
    .map(((_, limit), group) => limits.excess(group.sum(balance => balance.held_cents), limit))
    .sum()
}
