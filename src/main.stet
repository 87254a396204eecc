// A service that resolves competing claims to a sale. routes/ has the HTTP API, access.stet says
// who may use it, state.stet has the data, and rules/ checks each change. NOTES.md lists what must
// always hold.
import cores
import settings
import system
import server/auth
import server/config
import server/http
import server/members
import server/saved_state
import ./privacy
import ./routes/company_policy
import ./routes/disputes
import ./routes/history
import ./routes/orders
import ./routes/payouts
import ./routes/quarters
import ./routes/sessions
import ./routes/staff
import ./routes/statements
import ./settling
import ./startup
import ./state { database }

fn add_routes(edit router: http.Router<Text>) {
  sessions.add_routes(edit router)
  staff.add_routes(edit router)
  history.add_routes(edit router)
  orders.add_routes(edit router)
  quarters.add_routes(edit router)
  statements.add_routes(edit router)
  payouts.add_routes(edit router)
  company_policy.add_routes(edit router)
  disputes.add_routes(edit router)
  router.health("/healthz", () => true)
}

fn sign_in(request: http.SignInRequest) -> auth.SignIn<Text> {
  members.identify_caller(request, database.members())
}

pub fn main() {
  system.private_file_modes()  // so that this machine's other users can't read what it saves
  host = settings.host("HOST") else "127.0.0.1"
  port = settings.port("PORT") else 8080
  http_config = http.Config { max_body: 65_536, logged_params: ["id"] }

  // Check the settings first, since opening the data may upgrade it, and that can't be undone.
  http_config.validate(host)
  with saved_state.Store = database.open() {
    startup.replace_admin_from_env()

    // Take the port first, so that a start which can't serve begins nobody's days to appeal.
    config.reserve_port(host, port)
    startup.restart_lapsed_appeals()
    cores.each(config.core_count(port), _ => {
      http.serve(
        host,
        port,
        http_config,
        sign_in,
        http.coded_errors,
        add_routes,
        store: database.upkeep(),
      )
    })
  }
}
