// A service that records the proofs behind each change to a customer's credentials, and unwinds the
// changes that rest on a stolen one. NOTES.md lists the rules that must always hold.

import cores
import settings
import system
import server/config
import server/http
import server/saved_state
import ./access
import ./credential_routes
import ./history_routes
import ./hold_routes
import ./policy_routes
import ./preview_routes
import ./state { database }
import ./theft_routes

fn add_routes(edit router: http.Router<Text>) {
  credential_routes.add_routes(edit router)
  policy_routes.add_routes(edit router)

  // These replay a customer's whole history, or may lift a hold on all that's in it.
  router.with(http.Options { memory: 1 << 30, cpu: 10s }, group => {
    history_routes.add_routes(edit group)
    hold_routes.add_routes(edit group)
    preview_routes.add_routes(edit group)
    theft_routes.add_routes(edit group)
  })

  router.health("/healthz", () => true)
}

fn main() {
  system.private_file_modes()  // so that this machine's other users can't read what it saves
  host = settings.host("HOST") else "127.0.0.1"
  port = settings.port("PORT") else 8080
  tokens = access.tokens_from_env()
  http_config = http.Config { max_body: 16_384, staff_role: access.staff_role }

  // One system writes for every customer, so a limit on its keys would let one hold up the rest.
  store_options = saved_state.Options { max_idempotency_keys_per_caller: system.no_limit }

  // Check the settings first, since opening the data may upgrade it, and that can't be undone.
  http_config.validate(host)
  with saved_state.Store = database.open(store_options) {
    cores.each(config.core_count(port), _ => {
      http.serve(
        host,
        port,
        http_config,
        request => access.sign_in(tokens, request),
        http.coded_errors,
        add_routes,
        store: database.upkeep(),
      )
    })
  }
}
