// Takes random steps on both the server and the plain model, and compares them after each.
import keys
import random
import server/scenarios { Reply, TestClient }
import ./model { Model, Repayment, Share, donor_count }
import ./scene {
  created, enact, enter_donor, file_through, give, marry, open_refunds, paths_in, pay,
  propose_merge, propose_move, propose_separation, reattribute, set_limit, test_keys, treasurer,
  with_campaign,
}

with scenarios
with Keys, keys.KeyChecks = test_keys()

const last_day = 8  // So few that gifts often share a day, or fall on a report's last.

fn january(day: Int) -> Text { "2027-01-{day.zero_pad(2)}" }

data Filed { id: Int, after: Int, through: Int, body: Text }

type Run {
  volunteer: TestClient,
  rng: random.Rng,
  model: Model = Model {},
  filed: List<Filed> = [],
}

fn Run.between(edit self, low: Int, high: Int) -> Int { low + @rng.below(high - low + 1) }

fn Run.give_gift(edit self) {
  donor = @between(1, donor_count)
  day = @between(1, last_day)
  cents = @between(1, 900)
  @model.shares.push(Share {
    gift: give(@volunteer, donor, cents, january(day)),
    day,
    donor,
    cents,
  })
}

fn Run.merge_two(edit self) {
  keep = @between(1, donor_count)
  other = @between(1, donor_count)
  if keep == other { return }

  proposed = propose_merge(@volunteer, keep, [other])
  if [keep, other].any(donor => @model.merged_into.has(donor)) or @model.are_married(keep, other) {
    expect proposed.status() == 409
    return
  }

  enact(proposed)
  @model.merged_into[other] = keep
}

fn Run.separate_one(edit self) {
  donor = @between(1, donor_count)
  from = @model.merged_into.swap_remove(donor) else return
  enact(propose_separation(@volunteer, donor, from))
}

fn Run.move_part(edit self) {
  if @model.shares.is_empty() { return }
  at = @between(0, @model.shares.size - 1)
  share = @model.shares[at]
  to = @between(1, donor_count)
  cents = @between(1, 300)
  if not @model.are_married(share.donor, to) or cents > @model.held(share) {
    expect propose_move(@volunteer, share.gift, share.donor, to, cents).status() == 409
    return
  }

  reattribute(@volunteer, share.gift, share.donor, to, cents)
  @model.shares[at].cents -= cents
  match @model.shares.find_where(other => other.gift == share.gift and other.donor == to) {
    some(taker) => @model.shares[taker].cents += cents
    none => @model.shares.push(Share { ..share, donor: to, cents })
  }
}

fn Run.pay_oldest_task(edit self) {
  open = treasurer().get("/refunds?status=open")
  if open.int_at("items.size") == 0 { return }

  task =
    (open.int_at("items.0.gift_id"), open.int_at("items.0.person_id"), open.int_at("items.0.cents"))
  all_owed = @model.owed()
  owed = all_owed.first_where(owed => (owed.gift, @model.person(owed.donor), owed.cents) == task)
    else panic("the tasks matched after the last step")
  day = @between(owed.day, last_day)
  expect pay(open.int_at("items.0.id"), january(day)).status() == 200
  @model.repayments.push(Repayment { gift: owed.gift, day, donor: owed.donor, cents: owed.cents })
}

fn Run.void_gift(edit self) {
  if @model.shares.is_empty() { return }
  at = @between(0, @model.shares.size - 1)
  gift = @model.shares[at].gift
  is_refunded = @model.repayments.any(paid => paid.gift == gift)
  expect treasurer().post("/gifts/{gift}/void", "").status() == if is_refunded { 409 } else { 200 }
  if not is_refunded { @model.shares.retain(share => share.gift != gift) }
}

fn Run.change_limit(edit self) {
  @model.limit = @between(0, 2000)
  set_limit(@model.limit)
}

fn Run.file_report(edit self) {
  after = @filed.last()?.through else 0
  if after >= last_day { return }

  through = after + @between(1, 4)
  id = created(file_through(january(through)))
  @filed.push(Filed { id, after, through, body: treasurer().get("/reports/{id}/lines").body })
}

fn line_at(page: Reply, at: Str) -> (Int, Int, Int) {
  (
    page.int_at("{at}.line.gift_id"),
    page.int_at("{at}.line.person_id"),
    page.int_at("{at}.line.cents"),
  )
}

fn amended_lines(report: Filed) -> List<(Int, Int, Int)> {
  as_filed = treasurer().get("/reports/{report.id}/lines")
  expect as_filed.body == report.body

  var lines = paths_in(as_filed, "items").map(at => line_at(as_filed, at))
  entries = treasurer().get("/reports/{report.id}/amendments")
  for at in paths_in(entries, "items") {
    line = line_at(entries, at)
    if entries.text_at("{at}.action") == "add" {
      lines.push(line)
    } else {
      _ = lines.remove(lines.find(line) else panic("an amendment removed a line that wasn't there"))
    }
  }

  lines.sorted()
}

fn Run.compare(edit self) {
  expect open_refunds() == @model.owed().map(owed => (owed.gift, owed.cents)).sorted()
  for report in @filed {
    expect amended_lines(report) == @model.lines(report.after, report.through)
  }

  donor = @between(1, donor_count)
  over = @model.over_limit(@model.person(donor))
  view = @volunteer.get("/donors/{donor}")
  expect view.int_at("allowances.0.remaining_cents") == max(-over, 0)
  expect view.int_at("allowances.0.excess_cents") == max(over, 0)
}

test "refund tasks, allowances and amended reports agree with the plain model" {
  set_time_limit(5m)
  seed = each(1..=6)
  with_campaign(volunteer => {
    for donor in 1..=donor_count { _ = enter_donor(volunteer, "Donor {donor}") }
    _ = created(marry(volunteer, 1, 2))

    var run = Run { volunteer, rng: random.new(seed) }
    for _ in 0..80 {
      match run.between(1, 20) {
        1..=5 => run.give_gift()
        6..=8 => run.merge_two()
        9..=10 => run.separate_one()
        11..=15 => run.move_part()
        16..=17 => run.pay_oldest_task()
        18 => run.void_gift()
        19 => run.change_limit()
        else => run.file_report()
      }

      run.compare()
    }
  })
}
