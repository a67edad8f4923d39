// Who is calling. There is one campaign, and anyone with an account may read its whole register.
import json { Json }
import keys
import sql { Row }
import server/auth
import server/db { Tx }
import server/http { SignedIn, Staff }
import server/row
import server/tables
import server/verbs

// In order of rank, since the library knows a role by its number.
pub type Role = volunteer | treasurer
pub Role is Json
pub Role is Row

// Anyone with an account, on a route that saves nothing.
pub check Reader {}

pub Reader is verbs.Caller<Text> {
  checks = []
  may_write = false
  fn admit(take _by: SignedIn<Text>, _given: (), edit _tx: verbs.NoDatabase) -> Reader { Reader {} }
}

// Anyone with an account, when it's their turn to write.
pub check Worker { pub account_id: Int }

pub Worker is verbs.Caller<Text> {
  checks = ["turn"]
  fn admit(take by: SignedIn<Text>, _given: (), edit tx: Tx) -> Worker {
    take_turn(edit tx)
    Worker { account_id: account_number(by.id) }
  }
}

// A treasurer, when it's their turn to write.
pub check Treasurer { pub account_id: Int, staff: Staff<Text> }

pub Treasurer is verbs.Caller<Text> {
  checks = ["turn"]
  fn admit(take by: Staff<Text>, _given: (), edit tx: Tx) -> Treasurer {
    take_turn(edit tx)
    Treasurer { account_id: account_number(by.id), staff: by }
  }
}

// Changes run one at a time, across all copies of the server, so what a handler has read is still
// true when it commits. Serializable transactions would do that too, but a long one, such as filing
// a large report, then loses to the volunteers' short ones on every try.
fn take_turn(edit tx: Tx) {
  _ = row.required(tx.one<Int>("select id from writing_turn for update"))
}

// The first migration adds this account, which is a treasurer's.
pub const admin_id = 1

data TokenOwner is Row { id: Int, role: Role }

// The first treasurer's token is a setting. Every other is stored, as its hash.
pub fn sign_in(request: http.SignInRequest, admin_token: keys.Key) -> auth.SignIn<Text> {
  proof = auth.verify_key("ADMIN_TOKEN", request.bearer(), admin_token) catch e {
    return auth.key_unavailable(e)
  }

  if proof is not none {
    return auth.by_proof_lookup(proof, _ => :found("{admin_id}", Int(Role.treasurer)))
  }

  auth.by_hash(request.bearer(), hash => {
    owner = Accounts.whole().find_by_token<TokenOwner>("token_hash", hash) else return :unknown
    :found("{owner.id}", Int(owner.role))
  })
}

fn account_number(caller_id: Str) -> Int {
  caller_id.to_int() else panic("sign_in gives each caller their account's number")
}

pub type Accounts {}

Accounts is tables.OfMember {
  name = "account"
  member_column = "id"
}

pub fn accounts(treasurer: Treasurer) -> sql.Writable<Accounts, sql.Everyone> {
  Accounts.whole().for_staff(treasurer.staff)
}
