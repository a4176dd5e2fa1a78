// An entitlement service, which decides what to pause when a customer's plan shrinks. NOTES.md
// lists the rules that must always hold, and README.md says what checks each of them.

import cores
import error
import json
import settings
import system
import server/auth
import server/config
import server/http
import server/saved_state
import ./booking_routes
import ./catalog_routes
import ./customer_routes
import ./feed_routes
import ./resource_routes
import ./state { database }

const application_role = 0
const staff_role = 1

fn add_routes(edit router: http.Router<Text>) {
  // Only the health check may be called without a token.
  claim before http.Router.adds(_, route, _) {
    route.entry is :credential | :staff or route.text == "GET /healthz"
  }

  catalog_routes.add_routes(edit router)
  feed_routes.add_routes(edit router)

  // A request may list all of a customer's resources.
  router.with(http.Options { max_body: 4 << 20 }, group => {
    customer_routes.add_routes(edit group)
    booking_routes.add_routes(edit group)
    resource_routes.add_routes(edit group)
  })

  router.background(() => state.carry_out_bookings())
  router.background(() => state.drop_expired_events())
  router.health("/healthz", () => true)
}

fn sign_in(
  request: http.SignInRequest,
  staff: config.Tokens,
  applications: config.Tokens,
) -> auth.SignIn<Text> {
  if auth.verify_token(request.bearer(), staff) is some(verified) {
    return auth.by_proof(verified, staff_role)
  }

  auth.by_proof(auth.verify_token(request.bearer(), applications), application_role)
}

// An error that names a resource has a sentence, which is sent in place of its logged message.
fn render_error(request: http.Request, failure: error.Error) -> http.Response {
  (sentence, values) = failure.sentence() else return http.coded_errors(request, failure)
  var message = sentence
  for (name, value) in values { message = message.replace("\{{name}}", value) }
  http.json(
    failure.status,
    json.object().put("error", failure.code).put("message", message).finish(),
  )
}

fn main() {
  system.private_file_modes()  // so that this machine's other users can't read what it saves
  host = settings.host("HOST") else "127.0.0.1"
  port = settings.port("PORT") else 8080
  staff = config.tokens_from_env("STAFF_TOKENS")
  applications = config.tokens_from_env("APP_TOKENS")
  http_config = http.Config {
    max_body: 65_536,
    staff_role,
    logged_params: ["plan", "version", "add_on", "customer", "resource"],
  }

  // The application is one caller for every customer, so they'd all share any limit on its keys.
  store_options = saved_state.Options { max_idempotency_keys_per_caller: system.no_limit }

  // Check the settings first, since opening the data may upgrade it, and that can't be undone.
  http_config.validate(host)
  with saved_state.Store = database.open(store_options) {
    cores.each(config.core_count(port), _ => {
      http.serve(
        host,
        port,
        http_config,
        request => sign_in(request, staff, applications),
        render_error,
        add_routes,
        store: database.upkeep(),
      )
    })
  }
}
