// The steps of a random history. Each chooses a request, sends it to the server, and expects the
// outcome that the plain model gives. The register's rules belong in model.tests, and not here.
import json
import random
import sql { Row }
import server/db
import server/scenarios { TestClient }
import server/test_db
import ./history_checks { Filed, listed_duplicates }
import ./model {
  Change, Details, Installment, Model, Pledge, Share, Waiting, donor_count, election_count, january,
}
import ./scene {
  add_election, agree, approve, correct_gift, created, distinguish, enact, enter_donor,
  file_through, marry, open_refunds, pay, promise, propose_merge, propose_move, propose_separation,
  refusal, send_gift, set_limit, treasurer,
}

const last_day = 8  // So few that gifts often share a day, or fall on a report's last.

pub type Run {
  volunteer: TestClient,
  pub rng: random.Rng,
  pub readonly model: Model = Model {},
  filed: List<Filed> = [],
}

pub fn start_run(volunteer: TestClient, seed: Int) -> Run {
  var run = Run { volunteer, rng: random.new(seed) }
  run.model.limits = Map.of_pairs([(1, 1000), (add_election("General", 600), 600)])
  for donor in 1..=donor_count {
    name = "Donor {donor}"
    run.model.records[enter_donor(volunteer, name)] = Details { name }
  }

  run.model.marriages[created(marry(volunteer, 1, 2))] = (1, 2)
  run
}

pub fn Run.between(edit self, low: Int, high: Int) -> Int { low + @rng.below(high - low + 1) }

pub fn Run.any_donor(edit self) -> Int { @between(1, donor_count) }
fn Run.any_election(edit self) -> Int { @between(1, election_count) }

fn Run.give_gift(edit self, donor: Int, election: Int, toward: Pledge?) {
  (day, cents) = (@between(1, last_day), @between(1, 900))
  reply = send_gift(@volunteer, donor, cents, january(day), election, toward?.id)
  if toward is some(pledge) {
    if not @model.may_name(pledge, donor, election) {
      expect refusal(reply) == "409 wrong_pledge"
      return
    }

    @model.installments.push(Installment { pledge: pledge.id, gift: created(reply), donor, cents })
  }

  @model.shares.push(Share { gift: created(reply), election, day, donor, cents })
}

pub fn Run.give_unpledged(edit self) {
  (donor, election) = (@any_donor(), @any_election())
  @give_gift(donor, election, none)
}

pub fn Run.give_toward_pledge(edit self) {
  pledge = copy @rng.choice(@model.pledges) else return
  donor = if @between(0, 1) == 0 { pledge.donor } else { @any_donor() }
  election = if @between(0, 1) == 0 { pledge.election } else { @any_election() }
  @give_gift(donor, election, pledge)
}

pub fn Run.make_pledge(edit self) {
  (donor, election, cents) = (@any_donor(), @any_election(), @between(1, 2000))
  id = promise(@volunteer, donor, cents, election)
  @model.pledges.push(Pledge { id, donor, election, cents })
}

pub fn Run.cancel_pledge(edit self) {
  if @model.pledges.is_empty() { return }
  at = @between(0, @model.pledges.size - 1)
  expect @volunteer.post("/pledges/{@model.pledges[at].id}/cancel", "").status() == 200
  @model.pledges[at].is_canceled = true
}

fn Run.any_detail(edit self) -> Text? {
  if @between(0, 1) == 0 { none } else { "Detail {@between(1, 99)}" }
}

pub fn Run.correct_details(edit self) {
  donor = @any_donor()
  is_volunteer = @between(1, 3) > 1
  name: Text = if @between(1, 3) == 1 {
    @model.records[donor].name
  } else {
    "Name {@between(1, 99)}"
  }

  (address, occupation, employer) = (@any_detail(), @any_detail(), @any_detail())
  body = json.object().put("name", name).put("address", address).put("occupation", occupation)
  sender = if is_volunteer { @volunteer } else { treasurer() }
  reply = sender.patch("/donors/{donor}", body.put("employer", employer).finish())
  match @model.set_details(donor, Details { name, address, occupation, employer }, is_volunteer) {
    some(code) => expect refusal(reply) == "403 {code}"
    none => expect reply.status() == 200
  }
}

const alike_names: List<Text> = ["ann lee", "ann lee", "annie lee", "a lee", "amy lee", "ann park"]
const alike_addresses: List<Text?> = [none, "1 elm st", "2 oak st"]

pub fn Run.make_alike(edit self, donor: Int) {
  name = alike_names[@between(0, alike_names.size - 1)]
  address = alike_addresses[@between(0, alike_addresses.size - 1)]
  body = json.object().put("name", name).put("address", address).finish()
  expect treasurer().patch("/donors/{donor}", body).status() == 200
  @model.records[donor] = Details { ..@model.records[donor], name, address }
}

// This goes by the server's own refund tasks, and not by the model's.
pub fn Run.merge_listed(edit self) {
  pair = copy @rng.choice(listed_duplicates("")) else return
  (keep, duplicate) = if @between(0, 1) == 0 {
    (pair.low, pair.high)
  } else {
    (pair.high, pair.low)
  }

  open_before = open_cents()
  enact(propose_merge(@volunteer, keep, [duplicate]))
  expect open_cents() == open_before + pair.new_excess
  @model.apply(:merge(keep, [duplicate]))
}

pub fn Run.marry_two(edit self) {
  (one, other) = (@any_donor(), @any_donor())
  reply = marry(@volunteer, one, other)
  match @model.marriage_conflict(one, other) {
    some(code) => expect refusal(reply) == "409 {code}"
    none => @model.marriages[created(reply)] = (one, other)
  }
}

pub fn Run.remove_marriage(edit self) {
  id = @rng.choice(@model.marriages.keys()) else return
  expect treasurer().delete("/marriages/{id}").status() == 204
  _ = @model.marriages.swap_remove(id)
}

pub fn Run.distinguish_two(edit self) {
  (one, other) = (@any_donor(), @any_donor())
  reply = distinguish(treasurer(), one, other)
  match @model.distinction_conflict(one, other) {
    some(code) => expect refusal(reply) == "409 {code}"
    none => @model.distinctions[created(reply)] = (one, other)
  }
}

pub fn Run.remove_distinction(edit self) {
  id = @rng.choice(@model.distinctions.keys()) else return
  expect treasurer().delete("/distinctions/{id}").status() == 204
  _ = @model.distinctions.swap_remove(id)
}

pub fn Run.merge_some(edit self) {
  var donors = List.filled_by(donor_count, i => i + 1)
  @rng.shuffle(edit donors)
  duplicates = @between(1, 3)
  @propose(:merge(donors[0], donors[1..=duplicates]))
}

pub fn Run.separate_one(edit self) {
  (donor, other) = (@any_donor(), @any_donor())
  @propose(:separation(donor, @model.merged_into.get(donor) else other))
}

pub fn Run.move_part(edit self) {
  share = copy @rng.choice(@model.shares) else return
  spouses = @model.records.keys().filter(donor => @model.are_married(share.donor, donor))
  anyone = @any_donor()
  to = if @between(1, 4) == 1 { anyone } else { @rng.choice(spouses) else anyone }
  held = @model.held(share)
  cents = match @between(1, 6) {
    1 => held + 1
    2..=3 if held > 0 => held
    else => @between(1, 300)
  }

  @propose(:move(share.gift, share.donor, to, cents))
}

// Half of the proposals are approved at once, and the rest wait while the register changes.
fn Run.propose(edit self, take change: Change) {
  reply = match change {
    :merge(keep, duplicates) => propose_merge(@volunteer, keep, duplicates)
    :separation(donor, from) => propose_separation(@volunteer, donor, from)
    :move(gift, from, to, cents) => propose_move(@volunteer, gift, from, to, cents)
  }

  if @model.conflict(change) is some(code) {
    expect refusal(reply) == "409 {code}"
    return
  }

  @model.waiting.push(Waiting { id: created(reply), change })
  if @between(0, 1) == 0 {
    @agree_to(@model.waiting.size - 1)
    @try_approving(@model.waiting.size - 1)
  }
}

fn Run.agree_to(edit self, at: Int) {
  edit proposal = @model.waiting[at]
  if not proposal.is_agreed and proposal.change is :move(_, _, to, _) {
    expect agree(@volunteer, proposal.id, to).status() == 200
    proposal.is_agreed = true
  }
}

fn Run.try_approving(edit self, at: Int) {
  history_checks.compare_preview(@volunteer, @model, @model.waiting[at])
  reply = approve(@model.waiting[at].id)
  match @model.approve(at) {
    some(code) => expect refusal(reply) == "409 {code}"
    none => expect reply.status() == 200
  }
}

pub fn Run.take_up_proposal(edit self) {
  if @model.waiting.is_empty() { return }
  at = @between(0, @model.waiting.size - 1)
  if @between(1, 5) == 1 {
    expect treasurer().post("/proposals/{@model.waiting.remove(at).id}/reject", "").status() == 200
    return
  }

  if @between(1, 3) > 1 { @agree_to(at) }
  @try_approving(at)
}

pub data StoredTask is Row { id: Int, status: Text, gift: Int, donor: Int, cents: Int }

// No route shows which of a person's records a task is under.
pub fn all_tasks() -> List<StoredTask> {
  with db.Pool = db.new_pool(), db.Db = test_db.of_scene() {
    db.all<StoredTask>("""
      select refund.id, refund.status, part.gift_id as gift, part.donor_id as donor, refund.cents
      from refund join part on part.id = refund.part_id order by refund.id
      """)
  }
}

fn open_cents() -> Int { open_refunds().sum(((_, cents)) => cents) }

pub fn Run.try_paying(edit self, task: StoredTask) {
  StoredTask { id, gift, donor, cents, .. } = task
  first_day = @model.owed_on(gift, donor)?.day else 1
  (day, open_before) = (@between(first_day, last_day), open_cents())
  reply = pay(id, january(day))
  if @model.repay(id, gift, donor, cents, day) {
    expect reply.status() == 200
    expect open_cents() == open_before - cents
  } else {
    expect refusal(reply) == "409 not_open"
  }
}

pub fn Run.pay_oldest_task(edit self) {
  @try_paying(all_tasks().first_where(task => task.status == "open") else return)
}

pub fn Run.pay_recent_task(edit self) {
  @try_paying(copy @rng.choice(all_tasks().last_items(6)) else return)
}

pub fn Run.void_gift(edit self) {
  if @model.shares.is_empty() { return }
  at = @between(0, @model.shares.size - 1)
  gift = @model.shares[at].gift
  status = if @model.void(gift) { 200 } else { 409 }
  expect treasurer().post("/gifts/{gift}/void", "").status() == status
}

pub fn Run.correct_donor_of(edit self, gift: Int) {
  donor = @any_donor()
  reply = correct_gift(gift, donor)
  match @model.correct(gift, donor) {
    some(code) => expect refusal(reply) == "409 {code}"
    none => expect reply.int_at("donor_id") == donor
  }
}

pub fn Run.change_limit(edit self) {
  (election, limit) = (@any_election(), @between(0, 2000))
  set_limit(limit, election)
  @model.limits[election] = limit
}

pub fn Run.file_report(edit self) {
  after = @model.filed_through
  if after >= last_day { return }

  through = after + @between(1, 4)
  id = created(file_through(january(through)))
  @model.filed_through = through
  @filed.push(Filed { id, after, through, body: treasurer().get("/reports/{id}/lines").body })
}

// Compares every refund and report with the model's, and one donor's view.
pub fn Run.compare(edit self) {
  history_checks.compare_refunds(@volunteer, @model)
  for report in @filed { history_checks.compare_report(@model, report) }

  donor = @any_donor()
  history_checks.compare_view(@volunteer, @model, donor)
}

pub fn Run.compare_duplicates(edit self) {
  donor = @any_donor()
  history_checks.compare_duplicates(@model, donor)
}
