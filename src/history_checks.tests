// Compares what the server shows with what the plain model says.
import json
import server/scenarios { Reply, TestClient }
import ./model {
  Allowance, Details, Duplicate, Line, Model, Payee, Standing, Waiting, election_count,
  in_report_order,
}
import ./scene { open_refunds, paths_in, preview, refusal, treasurer }

// `body` is the report's lines, as they read when it was filed.
pub data Filed { id: Int, after: Int, through: Int, body: Text }

fn line_at(page: Reply, at: Str) -> Line { json.decode<Line>(page.json_at("{at}.line")) }

fn amended_lines(report: Filed) -> List<Line> {
  as_filed = treasurer().get("/reports/{report.id}/lines")
  expect as_filed.body == report.body

  var lines = paths_in(as_filed, "items").map(at => line_at(as_filed, at))
  expect lines == in_report_order(lines)

  entries = treasurer().get("/reports/{report.id}/amendments")
  for at in paths_in(entries, "items") {
    line = line_at(entries, at)
    if entries.text_at("{at}.action") == "add" {
      lines.push(line)
    } else {
      _ = lines.remove(lines.find(line) else panic("an amendment removed a line that wasn't there"))
    }
  }

  in_report_order(lines)
}

pub fn compare_report(model: Model, report: Filed) {
  expect amended_lines(report) == model.lines(report.after, report.through)
}

pub fn compare_refunds(volunteer: TestClient, model: Model) {
  expect open_refunds() == model.owed().map(owed => (owed.gift, owed.cents)).sorted()

  listed = volunteer.get("/refunds?status=paid")
  expected = model.repayments.sorted_by(paid => paid.id)
  expect pairs_in(listed, "items", "id", "person_id")
    == expected.map(paid => (paid.id, model.person(paid.donor)))
  expect paths_in(listed, "items").map(at => json.decode<Payee>(listed.json_at("{at}.paid_to")))
    == expected.map(paid => paid.to)
}

// Returns two fields of each item in one of the view's lists.
fn pairs_in(view: Reply, list: Str, first: Str, second: Str) -> List<(Int, Int)> {
  paths_in(view, list).map(at => (view.int_at("{at}.{first}"), view.int_at("{at}.{second}")))
}

pub fn compare_view(volunteer: TestClient, model: Model, donor: Int) {
  (view, person) = (volunteer.get("/donors/{donor}"), model.person(donor))
  details = model.details(person)
  expect view.int_at("id") == person and json.decode<Details>(view.body) == details
  expect pairs_in(view, "spouses", "marriage_id", "person_id") == model.spouses(person)
  expect pairs_in(view, "distinct_from", "distinction_id", "person_id")
    == model.distinct_from(person)

  missing = json.decode<List<Text>>(view.json_at("missing_details"))
  expect missing.has("address") == (details.address is none)
  expect missing.has("occupation") == (details.occupation is none)
  expect missing.has("employer") == (details.employer is none)

  shares = model.shares_of(person)
  expect pairs_in(view, "gifts", "gift_id", "donor_id")
    == shares.map(share => (share.gift, share.donor))
  expect pairs_in(view, "gifts", "cents", "refunded_cents")
    == shares.map(share => (share.cents, share.cents - model.held(share)))

  expect pairs_in(view, "pledges", "id", "outstanding_cents")
    == model.pledges_of(person).map(pledge => (pledge.id, model.outstanding(pledge)))

  for election in 1..=election_count {
    expect json.decode<Allowance>(view.json_at("allowances.{election - 1}"))
      == model.allowance(person, election)
  }
}

pub fn listed_duplicates(query: Str) -> List<Duplicate> {
  page = treasurer().get("/duplicates?{query}")
  paths_in(page, "items").map(at => Duplicate {
    low: page.int_at("{at}.people.0.id"),
    high: page.int_at("{at}.people.1.id"),
    is_strong: page.text_at("{at}.match") == "strong",
    new_excess: page.int_at("{at}.new_excess_cents"),
  })
}

pub fn compare_duplicates(model: Model, donor: Int) {
  (all, person) = (model.duplicates(), model.person(donor))
  expect listed_duplicates("") == all
  expect listed_duplicates("donor_id={donor}")
    == all.filter(pair => pair.low == person or pair.high == person)
}

// The model makes the change to a copy of itself, which the server's preview doesn't do.
pub fn compare_preview(volunteer: TestClient, model: Model, proposal: Waiting) {
  reply = preview(volunteer, proposal.id)
  if model.conflict(proposal.change) is some(code) {
    expect refusal(reply) == "409 {code}"
    return
  }

  named = proposal.change.named()
  var changed = copy model
  changed.apply(proposal.change)
  expect json.decode<List<Standing>>(reply.json_at("before")) == model.standings(named)
  expect json.decode<List<Standing>>(reply.json_at("after")) == changed.standings(named)
}
