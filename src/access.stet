// Who may call the service: the bank's own systems, and its staff. Customers never call it.
import server/auth
import server/config
import server/http

const system_role = 0
pub const staff_role = 1

pub type Tokens { systems: config.Tokens, staff: config.Tokens }

pub fn tokens_from_env() -> Tokens {
  Tokens {
    systems: config.tokens_from_env("SYSTEM_TOKENS"),
    staff: config.tokens_from_env("STAFF_TOKENS"),
  }
}

// Systems come first, so that a token that's in both lists gets the lower role.
pub fn sign_in(tokens: Tokens, request: http.SignInRequest) -> auth.SignIn<Text> {
  if auth.verify_token(request.bearer(), tokens.systems) is some(system) {
    return auth.by_proof_lookup(system, it => :found("system:{it.id}", system_role))
  }

  staff = auth.verify_token(request.bearer(), tokens.staff)
  auth.by_proof_lookup(staff, it => :found("staff:{it.id}", staff_role))
}
