// Who may call the service: the bank's own systems, and its staff. Customers never call it.
import error
import server/auth
import server/config
import server/http
import server/saved_state { Tx }

// Neither is 0, since the store refuses that role for its idempotency keys before memory is full.
pub const system_role = 1
pub const staff_role = 2

pub type Tokens { systems: config.Tokens, staff: config.Tokens }

pub fn tokens_from_env() -> Tokens {
  Tokens {
    systems: config.tokens_from_env("SYSTEM_TOKENS"),
    staff: config.tokens_from_env("STAFF_TOKENS"),
  }
}

// Systems come first, so that a token that's in both lists gets the lower role.
pub fn sign_in(tokens: Tokens, request: http.SignInRequest) -> auth.SignIn<Text> {
  if auth.verify_token(request.bearer(), tokens.systems) is some(system) {
    return auth.by_proof_lookup(system, it => :found("system:{it.id}", system_role))
  }

  staff = auth.verify_token(request.bearer(), tokens.staff)
  auth.by_proof_lookup(staff, it => :found("staff:{it.id}", staff_role))
}

// A `Staff` caller always passes this. The proofs of `State.rules` need it, since all they know of
// that type is that its role is above 0.
pub fn check_staff(tx: Tx) {
  if tx.role < staff_role { fail error.forbidden() }
}
