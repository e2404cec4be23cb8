// Signs callers in by their tokens, and keeps a token from saving anything once it has been ended.
import error
import keys
import sql { Row }
import server/auth
import server/db { Tx }
import server/http
import ./access { Owner, Role, Worker }

// ## Signing in

// Whose token a request came with. The admin's has no hash, since it's a setting.
pub type Bearer { pub readonly account_id: Int, token_hash: [u8; 32]? }

// The first migration adds this account, which is an owner's.
pub const admin_id = 1

// The admin's token is a setting. Every other is stored, as its hash.
pub fn sign_in(request: http.SignInRequest, admin_token: keys.Key) -> auth.SignIn<Bearer> {
  proof = auth.verify_key("ADMIN_TOKEN", request.bearer(), admin_token) catch e {
    return auth.key_unavailable(e)
  }

  if proof is not none {
    admin = Bearer { account_id: admin_id, token_hash: none }
    return auth.by_proof_lookup_with_id(proof, _ => :found(admin, Int(Role.owner)), account_of)
  }

  auth.by_hash_with_id(request.bearer(), find_bearer, account_of)
}

fn find_bearer(take hash: [u8; 32]) -> auth.LookupResult<Bearer> {
  owner = access.account_by_token(hash) else return :unknown
  :found(Bearer { account_id: owner.id, token_hash: hash }, Int(owner.role))
}

// Idempotency keys belong to this, so they outlast a token.
fn account_of(bearer: Bearer) -> Text { "{bearer.account_id}" }

// ## Holding a token until the commit

data Lock is Row { key: Int }

// `hold` shares an account's lock, and `wait_for_writes` takes it alone. They only wait for each
// other if they use one key, even when one of them is in an older build that's still serving.
fn lock_of(account_id: Int) -> sql.Rows<Lock> {
  "select hashtextextended(current_schema(), {account_id}) as key"
}

// A request signs in as it arrives, which can be long before it saves. So a write looks its token
// up again in its own transaction, and keeps it from being changed until the commit.
pub fn hold(edit tx: Tx, by: Worker) {
  hash = by.id.token_hash else return

  // A caller is also admitted in a snapshot, which can neither save nor lock a row.
  _ = tx.one<Text>("""
    select pg_advisory_xact_lock_shared(key)::text from {lock_of(by.id.account_id)}
    where current_setting('transaction_read_only') = 'off'
    """)
    else return

  // Without `for share`, this could see a token that was ended after the transaction began.
  own = access.own_account(by)
  if tx.one<Int>("select id from {own} where token_hash = {hash} for share") is none {
    fail token_ended()
  }
}

// Waits for the writes that hold this account's token, and has later ones wait. The row's lock
// alone would let those go first, so writes that always overlap could put a change off for good.
pub fn wait_for_writes(_: Owner, edit tx: Tx, account_id: Int) {
  _ = tx.one<Text>("select pg_advisory_xact_lock(key)::text from {lock_of(account_id)}")
}

fn token_ended() -> error.Error { error.new(401, "that token has been ended or replaced") }

// ## A request that has waited

// The library signs a request in again if it has waited for over 3 s, and answers 503 if that
// fails. This is its usual order, but with 401 for a token that was ended in that time.
pub data RequestOrder {}

pub RequestOrder is http.Order<Bearer> {
  fn answer(
    self,
    edit arrived: http.Arrived<Bearer>,
    steps: http.OrderSteps<Bearer>,
  ) -> http.Response {
    arrived.require_path()
    route = arrived.require_route()
    hash = arrived.caller()?.token_hash
    arrived.run(steps, route) catch e {
      if e.cause is :not_started and hash is some(sent) and find_bearer(sent) is :unknown {
        fail token_ended()
      }

      fail e
    }
  }
}
