// A plain register, written from the spec. It uses none of the server's code. Everything is
// numbered from 1, as the server numbers it, and days are in January.
import format
import json { Json }

pub const donor_count = 5
pub const election_count = 2

pub fn january(day: Int) -> Text { "2027-01-{day.zero_pad(2)}" }

pub data Share { gift: Int, election: Int, day: Int, donor: Int, cents: Int }
pub data Payee is Json { name: Text, address: Text? }

pub data Repayment {
  id: Int,
  gift: Int,
  election: Int,
  day: Int,
  donor: Int,
  cents: Int,
  to: Payee,
}

pub data Pledge { id: Int, donor: Int, election: Int, cents: Int, is_canceled: Bool = false }

// A gift that names a pledge, as it was entered or corrected.
pub data Installment { pledge: Int, gift: Int, donor: Int, cents: Int }

pub data Details is Json {
  name: Text,
  address: Text? = none,
  occupation: Text? = none,
  employer: Text? = none,
}

pub data Line is Json {
  dated: Text,
  election_id: Int,
  gift_id: Int,
  refund_id: Int?,
  cents: Int,
  person_id: Int,
  details: format.Flat<Details>,
}

pub fn in_report_order(lines: [Line]) -> List<Line> {
  lines.sorted_by(line => (line.dated[..], line.gift_id, line.refund_id else 0, line.person_id))
}

pub type Change =
  | merge(keep: Int, duplicates: List<Int>)
  | separation(donor: Int, from: Int)
  | move(gift: Int, from: Int, to: Int, cents: Int)

pub fn Change.named(self) -> List<Int> {
  match self {
    :merge(keep, duplicates) => duplicates + [keep]
    :separation(donor, from) => [donor, from]
    :move(_, from, to, _) => [from, to]
  }
}

// A pending proposal.
pub data Waiting { id: Int, change: Change, is_agreed: Bool = false }

pub data Model {
  limits: Map<Int, Int> = Map(),
  records: Map<Int, Details> = Map(),
  merged_into: Map<Int, Int> = Map(),
  marriages: Map<Int, (Int, Int)> = Map(),
  distinctions: Map<Int, (Int, Int)> = Map(),
  shares: List<Share> = [],
  repayments: List<Repayment> = [],
  pledges: List<Pledge> = [],
  installments: List<Installment> = [],
  waiting: List<Waiting> = [],
  filed_through: Int = 0,
  reattributed: Set<Int> = Set(),
  past_donors: Map<Int, List<Int>> = Map(),  // The records that each gift was corrected away from.
}

pub fn Model.person(self, donor: Int) -> Int { @person(@merged_into.get(donor) else return donor) }

pub fn Model.details(self, person: Int) -> Details {
  var details = copy @records[person]
  for donor in reverse 1..=donor_count {
    if @person(donor) != person { continue }
    details.address = details.address else @records[donor].address
    details.occupation = details.occupation else @records[donor].occupation
    details.employer = details.employer else @records[donor].employer
  }

  details
}

// Returns the code of any refusal.
pub fn Model.set_details(edit self, donor: Int, take new: Details, is_volunteer: Bool) -> Literal? {
  (before, person) = (@records[donor], @person(donor))
  if is_volunteer {
    if new.name != before.name and @is_reported(person) { return "name_is_reported" }
    if (new.name, new.address) != (before.name, before.address) and @awaits(person) {
      return "needs_treasurer"
    }
  }

  @records[donor] = new
  none
}

fn Model.is_reported(self, person: Int) -> Bool {
  @lines(0, @filed_through).any(line => line.person_id == person)
}

// Whether the person is owed a refund, or a pending proposal names any of their records.
fn Model.awaits(self, person: Int) -> Bool {
  named = @waiting.flat_map(proposal => proposal.change.named())
  (named + @owed().map(owed => owed.donor)).any(donor => @person(donor) == person)
}

// Returns each of the person's marriages or distinctions, with the other person.
fn Model.others(self, ties: Map<Int, (Int, Int)>, person: Int) -> List<(Int, Int)> {
  var others = List<(Int, Int)>()
  for id, (one, other) in ties {
    if @person(one) == person { others.push((id, @person(other))) }
    if @person(other) == person { others.push((id, @person(one))) }
  }

  others.sorted()
}

pub fn Model.spouses(self, person: Int) -> List<(Int, Int)> { @others(@marriages, person) }
pub fn Model.distinct_from(self, person: Int) -> List<(Int, Int)> { @others(@distinctions, person) }

fn Model.are_distinct(self, one: Int, other: Int) -> Bool {
  @distinct_from(@person(one)).any(((_, person)) => person == @person(other))
}

pub fn Model.are_married(self, one: Int, other: Int) -> Bool {
  @spouses(@person(one)).any(((_, spouse)) => spouse == @person(other))
}

pub fn Model.marriage_conflict(self, one: Int, other: Int) -> Literal? {
  if @person(one) == @person(other) { return "same_person" }
  if @are_married(one, other) { "married" } else { none }
}

pub fn Model.distinction_conflict(self, one: Int, other: Int) -> Literal? {
  if @person(one) == @person(other) { return "same_person" }
  if @are_distinct(one, other) { "distinct" } else { none }
}

pub fn Model.held(self, share: Share) -> Int {
  repaid = @repayments.filter(paid => paid.gift == share.gift and paid.donor == share.donor)
  share.cents - repaid.sum(paid => paid.cents)
}

fn Model.is_void(self, gift: Int) -> Bool { not @shares.any(share => share.gift == gift) }
fn Model.is_refunded(self, gift: Int) -> Bool { @repayments.any(paid => paid.gift == gift) }

fn Model.find_share(self, gift: Int, donor: Int) -> Int? {
  @shares.find_where(share => share.gift == gift and share.donor == donor)
}

// Returns the code of whatever stands in the change's way today, apart from a missing agreement.
pub fn Model.conflict(self, change: Change) -> Literal? {
  match change {
    :merge(keep, duplicates) => {
      everyone = duplicates + [keep]
      if everyone.any(donor => @merged_into.has(donor)) { return "already_merged" }
      if everyone.any(one => everyone.any(other => @are_married(one, other))) { return "married" }
      if everyone.any(one => everyone.any(other => @are_distinct(one, other))) { return "distinct" }
    }
    :separation(donor, from) => if @merged_into.get(donor) != from { return "not_merged" }
    :move(gift, from, to, cents) => {
      if @is_void(gift) { return "void" }
      if not @are_married(from, to) { return "not_married" }
      giver = @find_share(gift, from) else return "more_than_held"
      if cents > @held(@shares[giver]) { return "more_than_held" }
    }
  }

  none
}

pub fn Model.apply(edit self, change: Change) {
  match change {
    :merge(keep, duplicates) => for donor in duplicates { @merged_into[donor] = keep }
    :separation(donor, _) => _ = @merged_into.swap_remove(donor)
    :move(gift, from, to, cents) => {
      giver = @find_share(gift, from) else panic("the change has no conflict")
      @reattributed.add(gift)
      @shares[giver].cents -= cents
      match @find_share(gift, to) {
        some(taker) => @shares[taker].cents += cents
        none => @shares.push(Share { ..@shares[giver], donor: to, cents })
      }
    }
  }
}

// Returns the code of any refusal. A proposal that's refused goes on waiting, and may fit later.
pub fn Model.approve(edit self, at: Int) -> Literal? {
  if @conflict(@waiting[at].change) is some(code) { return code }
  if @waiting[at].change is :move(..) and not @waiting[at].is_agreed { return "needs_agreement" }

  approved = @waiting.remove(at)
  @apply(approved.change)
  none
}

// Returns false if it's refused.
pub fn Model.void(edit self, gift: Int) -> Bool {
  if @is_refunded(gift) { return false }
  @shares.retain(share => share.gift != gift)
  true
}

// Returns the code of any refusal. A correction leaves no share under the record that had the gift.
pub fn Model.correct(edit self, gift: Int, donor: Int) -> Literal? {
  at = @shares.find_where(share => share.gift == gift) else return "void"
  if @is_refunded(gift) { return "refunded" }
  if @reattributed.has(gift) { return "reattributed" }

  ever_under = (@past_donors.get(gift) else []) + [@shares[at].donor]
  if @person(donor) != @person(@shares[at].donor)
      and ever_under.any(holder => @are_married(holder, donor)) {
    return "needs_agreement"
  }

  @past_donors[gift] = ever_under
  @shares[at].donor = donor
  for edit paid in @installments {
    if paid.gift == gift { paid.donor = donor }
  }

  none
}

pub fn Model.shares_of(self, person: Int) -> List<Share> {
  @shares
    .filter(share => @person(share.donor) == person and share.cents > 0)
    .sorted_by(share => (share.day, share.gift))
}

// This is negative if they may give more.
fn Model.over_limit(self, person: Int, election: Int) -> Int {
  counted = @shares_of(person).filter(share => share.election == election)
  counted.sum(share => @held(share)) - @limits[election]
}

// Takes each person's excess from their latest gift, then from the one before, and so on.
pub fn Model.owed(self) -> List<Share> {
  var owed = List<Share>()
  for person in 1..=donor_count {
    for election in 1..=election_count {
      var left = @over_limit(person, election)
      for share in @shares_of(person).reversed() {
        cents = min(left, @held(share))
        if share.election != election or cents <= 0 { continue }
        owed.push(Share { ..share, cents })
        left -= cents
      }
    }
  }

  owed
}

pub fn Model.owed_on(self, gift: Int, donor: Int) -> Share? {
  @owed().first_where(owed => owed.gift == gift and owed.donor == donor)
}

// Whatever became of its task, a check is recorded once, and exactly if its money is still owed.
// Returns false if it's refused.
pub fn Model.repay(edit self, id: Int, gift: Int, donor: Int, cents: Int, day: Int) -> Bool {
  owed = @owed_on(gift, donor) else return false
  if cents > owed.cents or @repayments.any(paid => paid.id == id) { return false }

  Details { name, address, .. } = @details(@person(donor))
  to = Payee { name, address }
  @repayments.push(Repayment { id, gift, election: owed.election, day, donor, cents, to })
  true
}

pub data Standing is Json { id: Int, name: Text, excess_cents: Int }

// Returns the people whom those records belong to.
pub fn Model.standings(self, donors: [Int]) -> List<Standing> {
  Set.of(donors.map(donor => @person(donor))).keys().sorted().map(id => Standing {
    id,
    name: @records[id].name,
    excess_cents: @owed().filter(owed => @person(owed.donor) == id).sum(owed => owed.cents),
  })
}

// The model only knows texts whose words are already plain, with a space between them.
fn Model.match_of(self, one: Int, other: Int) -> Literal? {
  (a, b) = (@records[one], @records[other])
  ((a_first, a_last), (b_first, b_last)) = (a.name.cut(' '), b.name.cut(' '))
  if a_last != b_last or not (a_first.starts_with(b_first) or b_first.starts_with(a_first)) {
    none
  } else if a.address is not none and a.address == b.address {
    "strong"
  } else if a_first == b_first or a.address is none or b.address is none {
    "weak"
  } else {
    none
  }
}

pub data Duplicate { low: Int, high: Int, is_strong: Bool, new_excess: Int }

// Tries merging every two people in a copy of the register.
pub fn Model.duplicates(self) -> List<Duplicate> {
  var found = List<Duplicate>()
  for low in 1..=donor_count {
    for high in low + 1..=donor_count {
      (ones, others) = (@records_of(low), @records_of(high))
      matches = ones.flat_map(one => others.filter_map(other => @match_of(one, other)))
      if matches.is_empty() or @conflict(:merge(low, [high])) is not none { continue }

      var merged = copy self
      merged.apply(:merge(low, [high]))
      new_excess = merged.owed().sum(owed => owed.cents) - @owed().sum(owed => owed.cents)
      found.push(Duplicate { low, high, is_strong: matches.has("strong"), new_excess })
    }
  }

  found.sorted_by(pair => (not pair.is_strong, -pair.new_excess, pair.low, pair.high))
}

fn Model.records_of(self, person: Int) -> List<Int> {
  @records.keys().filter(donor => @person(donor) == person)
}

// Whether that record's gift to that election may name the pledge.
pub fn Model.may_name(self, pledge: Pledge, donor: Int, election: Int) -> Bool {
  @person(pledge.donor) == @person(donor) and pledge.election == election
}

pub fn Model.pledges_of(self, person: Int) -> List<Pledge> {
  @pledges.filter(pledge => @person(pledge.donor) == person)
}

pub fn Model.outstanding(self, pledge: Pledge) -> Int {
  if pledge.is_canceled { return 0 }
  counted = @installments
    .filter(paid => paid.pledge == pledge.id and not @is_void(paid.gift))
    .filter(paid => @person(paid.donor) == @person(pledge.donor))
  max(pledge.cents - counted.sum(paid => paid.cents), 0)
}

pub data Allowance is Json {
  held_cents: Int,
  remaining_cents: Int,
  excess_cents: Int,
  pledged_cents: Int,
  pledged_over_limit_cents: Int,
}

pub fn Model.allowance(self, person: Int, election: Int) -> Allowance {
  over = @over_limit(person, election)
  promised = @pledges_of(person).filter(pledge => pledge.election == election)
  pledged_cents = promised.sum(pledge => @outstanding(pledge))
  Allowance {
    held_cents: @limits[election] + over,
    remaining_cents: max(-over, 0),
    excess_cents: max(over, 0),
    pledged_cents,
    pledged_over_limit_cents: max(over + pledged_cents, 0) - max(over, 0),
  }
}

// Returns the lines that a report on those days should have.
pub fn Model.lines(self, after: Int, through: Int) -> List<Line> {
  var totals = Map<(Int, Int, Int, Int?, Int), Int>()
  for Share { gift, election, day, donor, cents } in @shares {
    totals.get_or_insert((day, election, gift, none, @person(donor)), 0) += cents
  }

  for Repayment { id, gift, election, day, donor, cents, .. } in @repayments {
    totals[(day, election, gift, id, @person(donor))] = -cents
  }

  var lines = List<Line>()
  for (day, election_id, gift_id, refund_id, person_id), cents in totals {
    if not after < day <= through or cents == 0 { continue }
    (dated, details) = (january(day), format.Flat(@details(person_id)))
    lines.push(Line { dated, election_id, gift_id, refund_id, cents, person_id, details })
  }

  in_report_order(lines)
}
