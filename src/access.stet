// Who is calling. A handler's first parameter is a `Worker`, which is anyone with an account, or a
// `Treasurer`. There is one campaign, and all of its workers may read its whole register.
import json { Json }
import keys
import sql { Row }
import server/auth
import server/http { SignedIn, Staff }
import server/tables

// In order of rank, since the library knows a role by its number.
pub type Role = volunteer | treasurer
pub Role is Json
pub Role is Row

pub type Worker = SignedIn<Text>
pub type Treasurer = Staff<Text>

// The first migration adds this account, which is a treasurer's.
const admin_id: Str = "1"

data TokenOwner is Row { id: Int, role: Role }

// The first treasurer's token is a setting. Every other is stored, as its hash.
pub fn sign_in(request: http.SignInRequest, admin_token: keys.Key) -> auth.SignIn<Text> {
  proof = auth.verify_key("ADMIN_TOKEN", request.bearer(), admin_token) catch e {
    return auth.key_unavailable(e)
  }

  if proof is not none {
    return auth.by_proof_lookup(proof, _ => :found(copy admin_id, Int(Role.treasurer)))
  }

  auth.by_hash(request.bearer(), hash => {
    owner = Accounts.whole().find_by_token<TokenOwner>("token_hash", hash) else return :unknown
    :found("{owner.id}", Int(owner.role))
  })
}

pub fn account_id(caller_id: Str) -> Int {
  caller_id.to_int() else panic("sign_in gives each caller their account's number")
}

pub type Accounts {}

Accounts is tables.OfMember {
  name = "account"
  member_column = "id"
}

pub fn accounts(treasurer: Treasurer) -> sql.Writable<Accounts, sql.Everyone> {
  Accounts.whole().for_staff(treasurer)
}
