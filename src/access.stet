// Who is calling. There is one campaign, and anyone with an account may read its whole register.
import error
import json { Json }
import keys
import sql { Row }
import server/auth
import server/db { Tx }
import server/http { SignedIn, Staff }
import server/row
import server/tables
import server/verbs

// In order of rank, since the library knows a role by its number.
pub type Role = volunteer | treasurer
pub Role is Json
pub Role is Row

// Who signed in, and with which token. ADMIN_TOKEN isn't stored, so it has no hash.
pub type Login { account_id: Int, token_hash: [u8; 32]? }

// Anyone with an account, on a route that saves nothing.
pub check Reader {}

pub Reader is verbs.Caller<Login> {
  checks = []
  may_write = false
  fn admit(take _by: SignedIn<Login>, _given: (), edit _tx: verbs.NoDatabase) -> Reader {
    Reader {}
  }
}

// A treasurer, on a route that saves nothing.
pub check ReadingTreasurer { staff: Staff<Login> }

pub ReadingTreasurer is verbs.Caller<Login> {
  checks = []
  may_write = false
  fn admit(take by: Staff<Login>, _given: (), edit _tx: verbs.NoDatabase) -> ReadingTreasurer {
    ReadingTreasurer { staff: by }
  }
}

// Anyone with an account, when it's their turn to write.
pub check Worker { pub account_id: Int, pub is_treasurer: Bool }

pub Worker is verbs.Caller<Login> {
  checks = ["turn"]
  fn admit(take by: SignedIn<Login>, _given: (), edit tx: Tx) -> Worker {
    take_turn(edit tx, by)
    Worker { account_id: by.id.account_id, is_treasurer: by.role == Int(Role.treasurer) }
  }
}

// A treasurer, when it's their turn to write.
pub check Treasurer { pub account_id: Int, staff: Staff<Login> }

pub Treasurer is verbs.Caller<Login> {
  checks = ["turn"]
  fn admit(take by: Staff<Login>, _given: (), edit tx: Tx) -> Treasurer {
    take_turn(edit tx, http.caller_of_staff(by))
    Treasurer { account_id: by.id.account_id, staff: by }
  }
}

// Changes run one at a time, across all copies of the server, so what a handler has read is still
// true when it commits. Serializable transactions would do that too, but a long one, such as filing
// a large report, then loses to the volunteers' short ones on every try.
fn take_turn(edit tx: Tx, by: SignedIn<Login>) {
  _ = row.required(tx.one<Int>("select id from writing_turn for update"))

  // One of the changes that this waited for may have ended its token.
  holder = tx.one<Int>("""
    select id from {Accounts.readable(by.owner())}
    where token_hash is not distinct from {by.id.token_hash}
    """)
  if holder is none { fail error.new(401, "That token has been replaced.") }
}

// The first migration adds this account, which is a treasurer's.
pub const admin_id = 1

data TokenOwner is Row { id: Int, role: Role }

// The first treasurer's token is a setting. Every other is stored, as its hash.
pub fn sign_in(request: http.SignInRequest, admin_token: keys.Key) -> auth.SignIn<Login> {
  proof = auth.verify_key("ADMIN_TOKEN", request.bearer(), admin_token) catch e {
    return auth.key_unavailable(e)
  }

  if proof is not none {
    admin = Login { account_id: admin_id, token_hash: none }
    return auth.by_proof_lookup_with_id(proof, _ => :found(admin, Int(Role.treasurer)), caller_id)
  }

  auth.by_hash_with_id(request.bearer(), find_login, caller_id)
}

fn find_login(take hash: [u8; 32]) -> auth.LookupResult<Login> {
  owner = Accounts.whole().find_by_token<TokenOwner>("token_hash", hash) else return :unknown
  :found(Login { account_id: owner.id, token_hash: hash }, Int(owner.role))
}

// The library finds the caller's row and their idempotency keys by this.
fn caller_id(login: Login) -> Text { "{login.account_id}" }

pub type Accounts {}

Accounts is tables.OfMember {
  name = "account"
  member_column = "id"
}

pub fn accounts(treasurer: Treasurer) -> sql.Writable<Accounts, sql.Everyone> {
  Accounts.whole().for_staff(treasurer.staff)
}

pub fn readable_accounts(treasurer: ReadingTreasurer) -> sql.Rows<Accounts> {
  Accounts.whole().for_staff(treasurer.staff).read_only()
}
