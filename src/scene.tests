// Helpers for tests that run the real server beside an empty database, on a simulated network and
// clock. The clock starts on 2027-03-01.
import json
import keys { FakeKeys }
import sql
import tasks
import server/db { Schema }
import server/scenarios { Reply, TestClient, as_user, set_peer }
import server/test_db
import ./database
import ./main

const admin_token: Str = "the treasurer's token for tests"

// The test database accepts any client, so its password is empty.
pub fn test_keys() -> FakeKeys {
  FakeKeys.with_keys([("DATABASE_URL", "".bytes), ("ADMIN_TOKEN", admin_token.bytes)])
}

pub fn with_token(name: Str, token: Str) -> TestClient {
  as_user(name).with_header("authorization", "Bearer {token}")
}

pub fn treasurer() -> TestClient { with_token("treasurer", admin_token) }

pub fn new_volunteer(name: Str) -> TestClient { new_account(treasurer(), name, "volunteer") }
pub fn new_deputy() -> TestClient { new_account(treasurer(), "Deputy", "treasurer") }

pub fn new_account(by: TestClient, name: Str, role: Str) -> TestClient {
  body = json.object().put("name", name).put("role", role).finish()
  id = created(by.post("/accounts", body))
  with_token(name, by.post("/accounts/{id}/token", "").text_at("token"))
}

// The scene gets a volunteer, whose account is 2. Election 1 has a limit of 1,000 cents.
pub fn with_campaign(scene: fn(TestClient)) {
  test_db.run(main.main, database.Migrations.steps, () => {
    volunteer = new_volunteer("Val")
    _ = add_election("Primary", 1000)
    scene(volunteer)
  })
}

// The limit is $1,000. Record 1 is Ann Lee of 1 Elm St, record 2 is Bob Lee and record 3 is Cy Fox.
pub fn with_three_donors(scene: fn(TestClient)) {
  with_campaign(volunteer => {
    set_limit(100_000)
    _ = enter_donor(volunteer, "Ann Lee", "1 Elm St")
    _ = (enter_donor(volunteer, "Bob Lee"), enter_donor(volunteer, "Cy Fox"))
    scene(volunteer)
  })
}

// Returns the id of what the request added.
pub fn created(reply: Reply) -> Int {
  expect reply.status() == 201
  reply.int_at("id")
}

// Returns the status and the code of an error, as in "409 name_taken".
pub fn refusal(reply: Reply) -> Text { "{reply.status()} {reply.text_at("code")}" }

pub fn add_election(name: Str, limit_cents: Int) -> Int {
  body = json.object().put("name", name).put("limit_cents", limit_cents).finish()
  created(treasurer().post("/elections", body))
}

pub fn enter_donor(by: TestClient, name: Str, address: Str? = none) -> Int {
  var body = json.object().put("name", name)
  if address is some(place) { body = body.put("address", place) }
  created(by.post("/donors", body.finish()))
}

pub fn send_gift(
  by: TestClient,
  donor: Int,
  cents: Int,
  day: Str,
  election: Int = 1,
  pledge: Int? = none,
) -> Reply {
  var body = json.object().put("donor_id", donor).put("election_id", election)
  if pledge is some(id) { body = body.put("pledge_id", id) }
  by.post("/gifts", body.put("received_on", day).put("cents", cents).finish())
}

pub fn give(by: TestClient, donor: Int, cents: Int, day: Str, election: Int = 1) -> Int {
  created(send_gift(by, donor, cents, day, election))
}

pub fn correct_gift(gift: Int, donor: Int) -> Reply {
  treasurer().put("/gifts/{gift}/donor", json.object().put("donor_id", donor).finish())
}

// Goes around the server, and returns whether the named rule or constraint stopped the statement.
pub fn database_refuses(rule: Str, statement: sql.Statement) -> Bool {
  database_refuses_together(rule, [statement])
}

// The same, for several statements in one transaction.
pub fn database_refuses_together(rule: Str, statements: [sql.Statement]) -> Bool {
  with db.Pool = db.new_pool(), db.Db = test_db.of_scene() {
    db.read_committed(tx => for statement in statements { tx.execute(statement) }) catch e {
      return e.detail().contains(rule)
    }
  }

  false
}

// Sends requests half a second apart, while another program has the register's turn for 10 s.
pub fn during_long_change<R: Owned>(count: Size, send: concurrent fn(Int) -> R) -> List<R> {
  set_peer("sql", :slow(20ms))
  (_, results) = tasks.all(hold_turn, () => tasks.map_index(count, i => {
    _ = tasks.sleep(500ms * (i + 1))
    send(i)
  }))

  results
}

fn hold_turn() {
  with db.Pool = db.new_pool(), db.Db = test_db.of_scene() {
    db.read_committed(tx => {
      _ = tx.one<Int>("select id from writing_turn for update")
      for _ in 0..500 { _ = tx.one<Int>("select 1") }
    })
  }
}

pub fn set_limit(limit_cents: Int, election: Int = 1) {
  body = json.object().put("limit_cents", limit_cents).finish()
  expect treasurer().put("/elections/{election}/limit", body).status() == 200
}

// Returns the paths of the items in one of a reply's lists.
pub fn paths_in(reply: Reply, list: Str) -> List<Text> {
  List.filled_by(reply.int_at("{list}.size"), i => "{list}.{i}")
}

// Returns each open task's gift and cents, in order of gift.
pub fn open_refunds() -> List<(Int, Int)> {
  open = treasurer().get("/refunds?status=open")
  paths_in(open, "items")
    .map(at => (open.int_at("{at}.gift_id"), open.int_at("{at}.cents")))
    .sorted()
}

// Returns the ids of the people whom a search by name finds.
pub fn found_by(name: Str) -> List<Int> {
  found = treasurer().get("/donors?name={name.percent_encode()}")
  paths_in(found, "items").map(at => found.int_at("{at}.id"))
}

pub fn pay(refund: Int, day: Str) -> Reply {
  treasurer().post("/refunds/{refund}/pay", json.object().put("paid_on", day).finish())
}

pub fn propose_merge(by: TestClient, keep: Int, duplicates: [Int]) -> Reply {
  body = json.object().put("kind", "merge").put("keep_id", keep)
  by.post("/proposals", body.put("duplicate_ids", duplicates).finish())
}

pub fn propose_separation(by: TestClient, donor: Int, from: Int) -> Reply {
  body = json.object().put("kind", "separation").put("donor_id", donor)
  by.post("/proposals", body.put("from_id", from).finish())
}

pub fn preview(by: TestClient, proposal: Int) -> Reply { by.get("/proposals/{proposal}/preview") }
pub fn approve(proposal: Int) -> Reply { treasurer().post("/proposals/{proposal}/approve", "") }

// Has the treasurer approve what was just proposed.
pub fn enact(proposed: Reply) { expect approve(created(proposed)).status() == 200 }

pub fn marry(by: TestClient, donor: Int, spouse: Int) -> Reply {
  by.post("/marriages", json.object().put("donor_id", donor).put("spouse_id", spouse).finish())
}

pub fn distinguish(by: TestClient, donor: Int, other: Int, reason: Str = "Namesakes") -> Reply {
  body = json.object().put("donor_id", donor).put("other_id", other)
  by.post("/distinctions", body.put("reason", reason).finish())
}

pub fn propose_move(by: TestClient, gift: Int, from: Int, to: Int, cents: Int) -> Reply {
  body = json.object().put("kind", "reattribution").put("gift_id", gift).put("cents", cents)
  by.post("/proposals", body.put("from_id", from).put("to_id", to).finish())
}

pub fn agree(by: TestClient, proposal: Int, signer: Int, day: Str = "2027-02-20") -> Reply {
  body = json.object().put("signed_by", signer).put("signed_on", day)
  by.post("/proposals/{proposal}/agreement", body.put("document", "Letter, box 3").finish())
}

// Proposes the move, records the spouse's agreement and has the treasurer approve.
pub fn reattribute(by: TestClient, gift: Int, from: Int, to: Int, cents: Int) {
  proposal = created(propose_move(by, gift, from, to, cents))
  expect agree(by, proposal, to).status() == 200
  expect approve(proposal).status() == 200
}

// Returns each part's donor and cents.
pub fn parts_shown(gift: Int) -> List<(Int, Int)> {
  shown = treasurer().get("/gifts/{gift}")
  paths_in(shown, "parts").map(at => (shown.int_at("{at}.donor_id"), shown.int_at("{at}.cents")))
}

pub fn promise(by: TestClient, donor: Int, cents: Int, election: Int = 1) -> Int {
  body = json.object().put("donor_id", donor).put("election_id", election)
  created(by.post("/pledges", body.put("cents", cents).finish()))
}

pub fn file_through(day: Str) -> Reply {
  treasurer().post("/reports", json.object().put("through", day).finish())
}

// Returns a report's amendment entries, as in "merge: add Ann 200".
pub fn entries(report: Int) -> List<Text> {
  page = treasurer().get("/reports/{report}/amendments")
  paths_in(page, "items").map(at => {
    line = "{page.text_at("{at}.line.name")} {page.int_at("{at}.line.cents")}"
    "{page.text_at("{at}.cause")}: {page.text_at("{at}.action")} {line}"
  })
}
