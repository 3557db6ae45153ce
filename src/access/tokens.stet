// Finds the account that a request's token or cookie stands for.
part of access

import keys
import server/auth
import server/credentials

// What a request came with. A token or a session is stored as its hash, and ADMIN_TOKEN isn't
// stored.
type Credential = admin_token | token([u8; 32]) | session([u8; 32])

pub type Bearer { account_id: Int, credential: Credential }

// The first migration adds this account, and its only token is ADMIN_TOKEN.
pub const first_admin_id = 1

data TokenOwner is Row { id: Int, role: Role }

// The first admin's token is a setting. Every other is stored, as its hash.
pub fn sign_in(request: http.SignInRequest, admin_token: keys.Key) -> auth.SignIn<Bearer> {
  proof = auth.verify_key("ADMIN_TOKEN", request.bearer(), admin_token) catch e {
    return auth.key_unavailable(e)
  }

  if proof is not none {
    first_admin = Bearer { account_id: first_admin_id, credential: :admin_token }
    return auth.by_proof_lookup_with_id(proof, _ => :found(first_admin, Int(Role.admin)), id_of)
  }

  if request.bearer() is not none { return by_stored_token(request.bearer()) }

  browser = by_session(request.cookie(session_cookie))
  if browser is :unknown { return auth.bad_with_reason("no_session") }
  auth.restrict_to_routes_of_kind("browser", browser)
}

// Whether a request was refused because it had no bearer token and no live session.
pub fn lacks_session(refusal: error.Error) -> Bool {
  refusal.cause == :sign_in_refused("no_session") or refusal.client_code() == "session_ended"
}

fn by_stored_token(token: credentials.Unverified?) -> auth.SignIn<Bearer> {
  auth.by_hash_with_id(token, hash => {
    owner = Accounts.whole().find_by_token<TokenOwner>("token_hash", hash) else return :unknown
    :found(Bearer { account_id: owner.id, credential: :token(hash) }, Int(owner.role))
  }, id_of)
}

fn by_session(cookie: credentials.Unverified?) -> auth.SignIn<Bearer> {
  auth.by_hash_with_id(cookie, hash => {
    owner = db.one<TokenOwner>("select id, role from {owner_of_session(hash)}") else return :unknown
    :found(Bearer { account_id: owner.id, credential: :session(hash) }, Int(owner.role))
  }, id_of)
}

fn id_of(bearer: Bearer) -> Text { "{bearer.account_id}" }

// sign_in ran when the request's headers came, and its token or session may have ended since.
fn Bearer.refuse_if_ended(self, edit tx: Tx) {
  match @credential {
    :admin_token => {}
    :token(hash) => {
      _ = tx.one<Int>("select id from {Accounts.rows()} where token_hash = {hash}")
        else fail error.new(401, code: "token_ended")
    }
    :session(hash) => {
      _ = tx.one<Int>("select id from {owner_of_session(hash)}")
        else fail error.new(401, code: "session_ended")
    }
  }
}
