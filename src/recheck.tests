// Takes random steps on both the server and the plain model, and compares them after each.
import json
import keys
import random
import sql { Row }
import server/scenarios { Reply, TestClient }
import server/test_db
import ./model {
  Allowance, Change, Details, Duplicate, Installment, Line, Model, Payee, Pledge, Share, Standing,
  Waiting, donor_count, election_count, in_report_order, january,
}
import ./scene {
  add_election, agree, approve, correct_gift, created, distinguish, enact, enter_donor,
  file_through, marry, open_refunds, parts_shown, paths_in, pay, preview, promise, propose_merge,
  propose_move, propose_separation, refusal, send_gift, set_limit, test_keys, treasurer,
  with_campaign,
}

with scenarios
with Keys, keys.KeyChecks = test_keys()

const last_day = 8  // So few that gifts often share a day, or fall on a report's last.

data Filed { id: Int, after: Int, through: Int, body: Text }

type Run {
  volunteer: TestClient,
  rng: random.Rng,
  model: Model = Model {},
  filed: List<Filed> = [],
}

fn Run.between(edit self, low: Int, high: Int) -> Int { low + @rng.below(high - low + 1) }

fn Run.any_donor(edit self) -> Int { @between(1, donor_count) }
fn Run.any_election(edit self) -> Int { @between(1, election_count) }

fn Run.give_gift(edit self, donor: Int, election: Int, toward: Pledge?) {
  (day, cents) = (@between(1, last_day), @between(1, 900))
  reply = send_gift(@volunteer, donor, cents, january(day), election, toward?.id)
  if toward is some(pledge) {
    if not @model.may_name(pledge, donor, election) {
      expect refusal(reply) == "409 wrong_pledge"
      return
    }

    @model.installments.push(Installment { pledge: pledge.id, gift: created(reply), donor, cents })
  }

  @model.shares.push(Share { gift: created(reply), election, day, donor, cents })
}

fn Run.give_unpledged(edit self) {
  (donor, election) = (@any_donor(), @any_election())
  @give_gift(donor, election, none)
}

fn Run.give_toward_pledge(edit self) {
  pledge = copy @rng.choice(@model.pledges) else return
  donor = if @between(0, 1) == 0 { pledge.donor } else { @any_donor() }
  election = if @between(0, 1) == 0 { pledge.election } else { @any_election() }
  @give_gift(donor, election, pledge)
}

fn Run.make_pledge(edit self) {
  (donor, election, cents) = (@any_donor(), @any_election(), @between(1, 2000))
  id = promise(@volunteer, donor, cents, election)
  @model.pledges.push(Pledge { id, donor, election, cents })
}

fn Run.cancel_pledge(edit self) {
  if @model.pledges.is_empty() { return }
  at = @between(0, @model.pledges.size - 1)
  expect @volunteer.post("/pledges/{@model.pledges[at].id}/cancel", "").status() == 200
  @model.pledges[at].is_canceled = true
}

fn Run.any_detail(edit self) -> Text? {
  if @between(0, 1) == 0 { none } else { "Detail {@between(1, 99)}" }
}

fn Run.correct_details(edit self) {
  donor = @any_donor()
  is_volunteer = @between(1, 3) > 1
  name: Text = if @between(1, 3) == 1 {
    @model.records[donor].name
  } else {
    "Name {@between(1, 99)}"
  }

  (address, occupation, employer) = (@any_detail(), @any_detail(), @any_detail())
  body = json.object().put("name", name).put("address", address).put("occupation", occupation)
  sender = if is_volunteer { @volunteer } else { treasurer() }
  reply = sender.patch("/donors/{donor}", body.put("employer", employer).finish())
  match @model.set_details(donor, Details { name, address, occupation, employer }, is_volunteer) {
    some(code) => expect refusal(reply) == "403 {code}"
    none => expect reply.status() == 200
  }
}

const alike_names: List<Text> = ["ann lee", "ann lee", "annie lee", "a lee", "amy lee", "ann park"]
const alike_addresses: List<Text?> = [none, "1 elm st", "2 oak st"]

fn Run.make_alike(edit self, donor: Int) {
  name = alike_names[@between(0, alike_names.size - 1)]
  address = alike_addresses[@between(0, alike_addresses.size - 1)]
  body = json.object().put("name", name).put("address", address).finish()
  expect treasurer().patch("/donors/{donor}", body).status() == 200
  @model.records[donor] = Details { ..@model.records[donor], name, address }
}

// This goes by the server's own refund tasks, and not by the model's.
fn Run.merge_listed(edit self) {
  pair = copy @rng.choice(listed_duplicates("")) else return
  (keep, duplicate) = if @between(0, 1) == 0 {
    (pair.low, pair.high)
  } else {
    (pair.high, pair.low)
  }

  open_before = open_cents()
  enact(propose_merge(@volunteer, keep, [duplicate]))
  expect open_cents() == open_before + pair.new_excess
  @model.apply(:merge(keep, [duplicate]))
}

fn Run.marry_two(edit self) {
  (one, other) = (@any_donor(), @any_donor())
  reply = marry(@volunteer, one, other)
  match @model.marriage_conflict(one, other) {
    some(code) => expect refusal(reply) == "409 {code}"
    none => @model.marriages[created(reply)] = (one, other)
  }
}

fn Run.remove_marriage(edit self) {
  id = @rng.choice(@model.marriages.keys()) else return
  expect treasurer().delete("/marriages/{id}").status() == 204
  _ = @model.marriages.swap_remove(id)
}

fn Run.distinguish_two(edit self) {
  (one, other) = (@any_donor(), @any_donor())
  reply = distinguish(treasurer(), one, other)
  match @model.distinction_conflict(one, other) {
    some(code) => expect refusal(reply) == "409 {code}"
    none => @model.distinctions[created(reply)] = (one, other)
  }
}

fn Run.remove_distinction(edit self) {
  id = @rng.choice(@model.distinctions.keys()) else return
  expect treasurer().delete("/distinctions/{id}").status() == 204
  _ = @model.distinctions.swap_remove(id)
}

fn Run.merge_some(edit self) {
  var donors = List.filled_by(donor_count, i => i + 1)
  @rng.shuffle(edit donors)
  duplicates = @between(1, 3)
  @propose(:merge(donors[0], donors[1..=duplicates]))
}

fn Run.separate_one(edit self) {
  (donor, other) = (@any_donor(), @any_donor())
  @propose(:separation(donor, @model.merged_into.get(donor) else other))
}

fn Run.move_part(edit self) {
  share = copy @rng.choice(@model.shares) else return
  spouses = @model.records.keys().filter(donor => @model.are_married(share.donor, donor))
  anyone = @any_donor()
  to = if @between(1, 4) == 1 { anyone } else { @rng.choice(spouses) else anyone }
  held = @model.held(share)
  cents = match @between(1, 6) {
    1 => held + 1
    2..=3 if held > 0 => held
    else => @between(1, 300)
  }

  @propose(:move(share.gift, share.donor, to, cents))
}

// Half of the proposals are approved at once, and the rest wait while the register changes.
fn Run.propose(edit self, take change: Change) {
  reply = match change {
    :merge(keep, duplicates) => propose_merge(@volunteer, keep, duplicates)
    :separation(donor, from) => propose_separation(@volunteer, donor, from)
    :move(gift, from, to, cents) => propose_move(@volunteer, gift, from, to, cents)
  }

  if @model.conflict(change) is some(code) {
    expect refusal(reply) == "409 {code}"
    return
  }

  @model.waiting.push(Waiting { id: created(reply), change })
  if @between(0, 1) == 0 {
    @agree_to(@model.waiting.size - 1)
    @try_approving(@model.waiting.size - 1)
  }
}

fn Run.agree_to(edit self, at: Int) {
  edit proposal = @model.waiting[at]
  if not proposal.is_agreed and proposal.change is :move(_, _, to, _) {
    expect agree(@volunteer, proposal.id, to).status() == 200
    proposal.is_agreed = true
  }
}

// The model makes the change to a copy of itself, which the server's preview doesn't do.
fn Run.compare_preview(self, proposal: Waiting) {
  reply = preview(@volunteer, proposal.id)
  if @model.conflict(proposal.change) is some(code) {
    expect refusal(reply) == "409 {code}"
    return
  }

  named = proposal.change.named()
  var changed = copy @model
  changed.apply(proposal.change)
  expect json.decode<List<Standing>>(reply.json_at("before")) == @model.standings(named)
  expect json.decode<List<Standing>>(reply.json_at("after")) == changed.standings(named)
}

fn Run.try_approving(edit self, at: Int) {
  @compare_preview(@model.waiting[at])
  reply = approve(@model.waiting[at].id)
  match @model.approve(at) {
    some(code) => expect refusal(reply) == "409 {code}"
    none => expect reply.status() == 200
  }
}

fn Run.take_up_proposal(edit self) {
  if @model.waiting.is_empty() { return }
  at = @between(0, @model.waiting.size - 1)
  if @between(1, 5) == 1 {
    expect treasurer().post("/proposals/{@model.waiting.remove(at).id}/reject", "").status() == 200
    return
  }

  if @between(1, 3) > 1 { @agree_to(at) }
  @try_approving(at)
}

data StoredTask is Row { id: Int, status: Text, gift: Int, donor: Int, cents: Int }

// No route shows which of a person's records a task is under.
fn all_tasks() -> List<StoredTask> {
  with db.Pool = db.new_pool(), db.Db = test_db.of_scene() {
    db.all<StoredTask>("""
      select refund.id, refund.status, part.gift_id as gift, part.donor_id as donor, refund.cents
      from refund join part on part.id = refund.part_id order by refund.id
      """)
  }
}

fn open_cents() -> Int { open_refunds().sum(((_, cents)) => cents) }

fn Run.try_paying(edit self, task: StoredTask) {
  StoredTask { id, gift, donor, cents, .. } = task
  first_day = @model.owed_on(gift, donor)?.day else 1
  (day, open_before) = (@between(first_day, last_day), open_cents())
  reply = pay(id, january(day))
  if @model.repay(id, gift, donor, cents, day) {
    expect reply.status() == 200
    expect open_cents() == open_before - cents
  } else {
    expect refusal(reply) == "409 not_open"
  }
}

fn Run.pay_oldest_task(edit self) {
  @try_paying(all_tasks().first_where(task => task.status == "open") else return)
}

fn Run.pay_recent_task(edit self) {
  @try_paying(copy @rng.choice(all_tasks().last_items(6)) else return)
}

fn Run.void_gift(edit self) {
  if @model.shares.is_empty() { return }
  at = @between(0, @model.shares.size - 1)
  gift = @model.shares[at].gift
  status = if @model.void(gift) { 200 } else { 409 }
  expect treasurer().post("/gifts/{gift}/void", "").status() == status
}

fn Run.correct_donor_of(edit self, gift: Int) {
  donor = @any_donor()
  reply = correct_gift(gift, donor)
  match @model.correct(gift, donor) {
    some(code) => expect refusal(reply) == "409 {code}"
    none => expect reply.int_at("donor_id") == donor
  }
}

fn Run.change_limit(edit self) {
  (election, limit) = (@any_election(), @between(0, 2000))
  set_limit(limit, election)
  @model.limits[election] = limit
}

fn Run.file_report(edit self) {
  after = @model.filed_through
  if after >= last_day { return }

  through = after + @between(1, 4)
  id = created(file_through(january(through)))
  @model.filed_through = through
  @filed.push(Filed { id, after, through, body: treasurer().get("/reports/{id}/lines").body })
}

fn line_at(page: Reply, at: Str) -> Line { json.decode<Line>(page.json_at("{at}.line")) }

fn amended_lines(report: Filed) -> List<Line> {
  as_filed = treasurer().get("/reports/{report.id}/lines")
  expect as_filed.body == report.body

  var lines = paths_in(as_filed, "items").map(at => line_at(as_filed, at))
  expect lines == in_report_order(lines)

  entries = treasurer().get("/reports/{report.id}/amendments")
  for at in paths_in(entries, "items") {
    line = line_at(entries, at)
    if entries.text_at("{at}.action") == "add" {
      lines.push(line)
    } else {
      _ = lines.remove(lines.find(line) else panic("an amendment removed a line that wasn't there"))
    }
  }

  in_report_order(lines)
}

fn Run.compare(edit self) {
  expect open_refunds() == @model.owed().map(owed => (owed.gift, owed.cents)).sorted()
  for report in @filed {
    expect amended_lines(report) == @model.lines(report.after, report.through)
  }

  @compare_payments()
  @compare_view(@any_donor())
}

fn Run.compare_payments(self) {
  listed = @volunteer.get("/refunds?status=paid")
  expected = @model.repayments.sorted_by(paid => paid.id)
  expect pairs_in(listed, "items", "id", "person_id")
    == expected.map(paid => (paid.id, @model.person(paid.donor)))
  expect paths_in(listed, "items").map(at => json.decode<Payee>(listed.json_at("{at}.paid_to")))
    == expected.map(paid => paid.to)
}

// Returns two fields of each item in one of the view's lists.
fn pairs_in(view: Reply, list: Str, first: Str, second: Str) -> List<(Int, Int)> {
  paths_in(view, list).map(at => (view.int_at("{at}.{first}"), view.int_at("{at}.{second}")))
}

fn Run.compare_view(self, donor: Int) {
  (view, person) = (@volunteer.get("/donors/{donor}"), @model.person(donor))
  details = @model.details(person)
  expect view.int_at("id") == person and json.decode<Details>(view.body) == details
  expect pairs_in(view, "spouses", "marriage_id", "person_id") == @model.spouses(person)
  expect pairs_in(view, "distinct_from", "distinction_id", "person_id")
    == @model.distinct_from(person)

  missing = json.decode<List<Text>>(view.json_at("missing_details"))
  expect missing.has("address") == (details.address is none)
  expect missing.has("occupation") == (details.occupation is none)
  expect missing.has("employer") == (details.employer is none)

  shares = @model.shares_of(person)
  expect pairs_in(view, "gifts", "gift_id", "donor_id")
    == shares.map(share => (share.gift, share.donor))
  expect pairs_in(view, "gifts", "cents", "refunded_cents")
    == shares.map(share => (share.cents, share.cents - @model.held(share)))

  expect pairs_in(view, "pledges", "id", "outstanding_cents")
    == @model.pledges_of(person).map(pledge => (pledge.id, @model.outstanding(pledge)))

  for election in 1..=election_count {
    expect json.decode<Allowance>(view.json_at("allowances.{election - 1}"))
      == @model.allowance(person, election)
  }
}

fn listed_duplicates(query: Str) -> List<Duplicate> {
  page = treasurer().get("/duplicates?{query}")
  paths_in(page, "items").map(at => Duplicate {
    low: page.int_at("{at}.people.0.id"),
    high: page.int_at("{at}.people.1.id"),
    is_strong: page.text_at("{at}.match") == "strong",
    new_excess: page.int_at("{at}.new_excess_cents"),
  })
}

fn Run.compare_duplicates(edit self) {
  (all, donor) = (@model.duplicates(), @any_donor())
  person = @model.person(donor)
  expect listed_duplicates("") == all
  expect listed_duplicates("donor_id={donor}")
    == all.filter(pair => pair.low == person or pair.high == person)
}

fn start_run(volunteer: TestClient, seed: Int) -> Run {
  var run = Run { volunteer, rng: random.new(seed) }
  run.model.limits = Map.of_pairs([(1, 1000), (add_election("General", 600), 600)])
  for donor in 1..=donor_count {
    name = "Donor {donor}"
    run.model.records[enter_donor(volunteer, name)] = Details { name }
  }

  run.model.marriages[created(marry(volunteer, 1, 2))] = (1, 2)
  run
}

test "refund tasks, donors' views and amended reports agree with the plain model" {
  set_time_limit(5m)
  seed = each(1..=8)
  with_campaign(volunteer => {
    var run = start_run(volunteer, seed)
    for _ in 0..200 {
      match run.between(1, 44) {
        1..=6 => run.give_unpledged()
        7..=10 => run.merge_some()
        11..=13 => run.separate_one()
        14..=21 => run.move_part()
        22..=25 => run.take_up_proposal()
        26..=27 => run.pay_oldest_task()
        28 => run.void_gift()
        29 => run.change_limit()
        30..=32 => run.correct_details()
        33..=34 => run.marry_two()
        35 => run.remove_marriage()
        36..=37 => run.make_pledge()
        38..=40 => run.give_toward_pledge()
        41 => run.cancel_pledge()
        42..=43 => run.pay_recent_task()
        else => run.file_report()
      }

      run.compare()
    }
  })
}

test "however tasks were replaced, a check is recorded exactly if its money is still owed" {
  set_time_limit(5m)
  seed = each(1..=8)
  with_campaign(volunteer => {
    var run = start_run(volunteer, seed)
    for _ in 0..10 { run.give_unpledged() }
    for _ in 0..30 {
      match run.between(1, 10) {
        1..=2 => run.give_unpledged()
        3..=4 => run.merge_some()
        5 => run.separate_one()
        6..=7 => run.move_part()
        8 => run.void_gift()
        else => run.change_limit()
      }
    }

    var sent = all_tasks() + all_tasks()  // Each is sent twice.
    run.rng.shuffle(edit sent)
    for task in sent {
      run.try_paying(task)
      run.compare()
    }
  })
}

test "as people are merged, separated and told apart, the duplicates agree with the plain model" {
  set_time_limit(5m)
  seed = each(1..=8)
  with_campaign(volunteer => {
    var run = start_run(volunteer, seed)
    for donor in 1..=donor_count { run.make_alike(donor) }
    for _ in 0..100 {
      match run.between(1, 30) {
        1..=4 => run.give_unpledged()
        5..=8 => run.merge_some()
        9..=12 => run.separate_one()
        13..=14 => run.move_part()
        15..=16 => run.take_up_proposal()
        17 => run.pay_oldest_task()
        18 => run.void_gift()
        19 => run.change_limit()
        20..=22 => run.make_alike(run.any_donor())
        23 => run.marry_two()
        24 => run.remove_marriage()
        25..=26 => run.distinguish_two()
        27..=28 => run.remove_distinction()
        else => run.merge_listed()
      }

      run.compare()
      run.compare_duplicates()
      for _, (one, other) in run.model.distinctions {
        expect volunteer.get("/donors/{one}").int_at("id")
          != volunteer.get("/donors/{other}").int_at("id")
      }
    }
  })
}

test "whatever follows, a corrected gift is as if it had been entered under its new record" {
  set_time_limit(5m)
  (seed, gift_count) = (each(1..=8), 8)
  with_campaign(volunteer => {
    var run = start_run(volunteer, seed)
    run.make_pledge()
    for _ in 0..gift_count { run.give_toward_pledge() }
    while run.model.shares.size < gift_count { run.give_unpledged() }
    for _ in 0..100 {
      match run.between(1, 30) {
        1..=12 => run.correct_donor_of(run.between(1, gift_count))
        13..=14 => run.merge_some()
        15..=16 => run.separate_one()
        17..=21 => run.move_part()
        22..=23 => run.take_up_proposal()
        24 => run.pay_recent_task()
        25 => run.void_gift()
        26 => run.change_limit()
        27 => run.correct_details()
        28 => run.marry_two()
        29 => run.remove_marriage()
        else => run.file_report()
      }

      run.compare()
    }

    for gift, shares in run.model.shares.group_by(share => share.gift) {
      expect parts_shown(gift)
        == shares.filter(share => share.cents > 0).map(share => (share.donor, share.cents))
    }
  })
}
