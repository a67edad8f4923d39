// Takes random steps on both the server and the plain model, and compares them after each.
import json
import keys
import random
import server/scenarios { Reply, TestClient }
import ./model {
  Details, Line, Model, Repayment, Share, donor_count, election_count, in_report_order, january,
}
import ./scene {
  add_election, created, enact, enter_donor, file_through, give, marry, open_refunds, paths_in, pay,
  propose_merge, propose_move, propose_separation, reattribute, set_limit, test_keys, treasurer,
  with_campaign,
}

with scenarios
with Keys, keys.KeyChecks = test_keys()

const last_day = 8  // So few that gifts often share a day, or fall on a report's last.

data Filed { id: Int, after: Int, through: Int, body: Text }

type Run {
  volunteer: TestClient,
  rng: random.Rng,
  model: Model = Model {},
  filed: List<Filed> = [],
}

fn Run.between(edit self, low: Int, high: Int) -> Int { low + @rng.below(high - low + 1) }

fn Run.any_donor(edit self) -> Int { @between(1, donor_count) }
fn Run.any_election(edit self) -> Int { @between(1, election_count) }

fn Run.give_gift(edit self) {
  (donor, election) = (@any_donor(), @any_election())
  (day, cents) = (@between(1, last_day), @between(1, 900))
  gift = give(@volunteer, donor, cents, january(day), election)
  @model.shares.push(Share { gift, election, day, donor, cents })
}

fn Run.any_detail(edit self) -> Text? {
  if @between(0, 1) == 0 { none } else { "Detail {@between(1, 99)}" }
}

fn Run.correct_details(edit self) {
  donor = @any_donor()
  name = "Name {@between(1, 99)}"
  (address, occupation, employer) = (@any_detail(), @any_detail(), @any_detail())
  body = json.object().put("name", name).put("address", address).put("occupation", occupation)
  expect @volunteer.patch("/donors/{donor}", body.put("employer", employer).finish()).status()
    == 200
  @model.records[donor] = Details { name, address, occupation, employer }
}

fn Run.merge_some(edit self) {
  var others = List.filled_by(donor_count, i => i + 1)
  @rng.shuffle(edit others)
  keep = others.remove(0)
  others.truncate(@between(1, 3))

  proposed = propose_merge(@volunteer, keep, others)
  everyone = others + [keep]
  if everyone.any(
    one => @model.merged_into.has(one) or everyone.any(other => @model.are_married(one, other))
  ) {
    expect proposed.status() == 409
    return
  }

  enact(proposed)
  for other in others { @model.merged_into[other] = keep }
}

fn Run.separate_one(edit self) {
  donor = @between(1, donor_count)
  from = @model.merged_into.swap_remove(donor) else return
  enact(propose_separation(@volunteer, donor, from))
}

fn Run.move_part(edit self) {
  if @model.shares.is_empty() { return }
  at = @between(0, @model.shares.size - 1)
  share = @model.shares[at]
  to = @between(1, donor_count)
  cents = @between(1, 300)
  if not @model.are_married(share.donor, to) or cents > @model.held(share) {
    expect propose_move(@volunteer, share.gift, share.donor, to, cents).status() == 409
    return
  }

  reattribute(@volunteer, share.gift, share.donor, to, cents)
  @model.shares[at].cents -= cents
  match @model.shares.find_where(other => other.gift == share.gift and other.donor == to) {
    some(taker) => @model.shares[taker].cents += cents
    none => @model.shares.push(Share { ..share, donor: to, cents })
  }
}

fn Run.pay_oldest_task(edit self) {
  open = treasurer().get("/refunds?status=open")
  if open.int_at("items.size") == 0 { return }

  task =
    (open.int_at("items.0.gift_id"), open.int_at("items.0.person_id"), open.int_at("items.0.cents"))
  all_owed = @model.owed()
  owed = all_owed.first_where(owed => (owed.gift, @model.person(owed.donor), owed.cents) == task)
    else panic("the tasks matched after the last step")
  day = @between(owed.day, last_day)
  id = open.int_at("items.0.id")
  expect pay(id, january(day)).status() == 200

  Share { gift, election, donor, cents, .. } = owed
  @model.repayments.push(Repayment { id, gift, election, day, donor, cents })
}

fn Run.void_gift(edit self) {
  if @model.shares.is_empty() { return }
  at = @between(0, @model.shares.size - 1)
  gift = @model.shares[at].gift
  is_refunded = @model.repayments.any(paid => paid.gift == gift)
  expect treasurer().post("/gifts/{gift}/void", "").status() == if is_refunded { 409 } else { 200 }
  if not is_refunded { @model.shares.retain(share => share.gift != gift) }
}

fn Run.change_limit(edit self) {
  (election, limit) = (@any_election(), @between(0, 2000))
  set_limit(limit, election)
  @model.limits[election] = limit
}

fn Run.file_report(edit self) {
  after = @filed.last()?.through else 0
  if after >= last_day { return }

  through = after + @between(1, 4)
  id = created(file_through(january(through)))
  @filed.push(Filed { id, after, through, body: treasurer().get("/reports/{id}/lines").body })
}

fn line_at(page: Reply, at: Str) -> Line { json.decode<Line>(page.json_at("{at}.line")) }

fn amended_lines(report: Filed) -> List<Line> {
  as_filed = treasurer().get("/reports/{report.id}/lines")
  expect as_filed.body == report.body

  var lines = paths_in(as_filed, "items").map(at => line_at(as_filed, at))
  expect lines == in_report_order(lines)

  entries = treasurer().get("/reports/{report.id}/amendments")
  for at in paths_in(entries, "items") {
    line = line_at(entries, at)
    if entries.text_at("{at}.action") == "add" {
      lines.push(line)
    } else {
      _ = lines.remove(lines.find(line) else panic("an amendment removed a line that wasn't there"))
    }
  }

  in_report_order(lines)
}

fn Run.compare(edit self) {
  expect open_refunds() == @model.owed().map(owed => (owed.gift, owed.cents)).sorted()
  for report in @filed {
    expect amended_lines(report) == @model.lines(report.after, report.through)
  }

  @compare_view(@any_donor())
}

fn Run.compare_view(self, donor: Int) {
  (view, person) = (@volunteer.get("/donors/{donor}"), @model.person(donor))
  expect json.decode<Details>(view.body) == @model.details(person)
  for election in 1..=election_count {
    (at, over) = ("allowances.{election - 1}", @model.over_limit(person, election))
    expect view.int_at("{at}.remaining_cents") == max(-over, 0)
    expect view.int_at("{at}.excess_cents") == max(over, 0)
  }
}

test "refund tasks, donors' views and amended reports agree with the plain model" {
  set_time_limit(5m)
  seed = each(1..=6)
  with_campaign(volunteer => {
    var run = Run { volunteer, rng: random.new(seed) }
    run.model.limits = Map.of_pairs([(1, 1000), (add_election("General", 600), 600)])
    for donor in 1..=donor_count {
      name = "Donor {donor}"
      run.model.records[enter_donor(volunteer, name)] = Details { name }
    }

    _ = created(marry(volunteer, 1, 2))
    for _ in 0..100 {
      match run.between(1, 24) {
        1..=6 => run.give_gift()
        7..=9 => run.merge_some()
        10..=11 => run.separate_one()
        12..=16 => run.move_part()
        17..=18 => run.pay_oldest_task()
        19 => run.void_gift()
        20 => run.change_limit()
        21..=23 => run.correct_details()
        else => run.file_report()
      }

      run.compare()
    }
  })
}
