// A service that trims analysts' data grants to what they really use. NOTES.md lists the rules that
// must always hold.

import cores
import settings
import system
import server/auth
import server/config
import server/http
import server/members
import server/saved_state
import server/saved_state_disk
import ./accounts
import ./catalog
import ./grants
import ./names
import ./reports
import ./requests
import ./reviews
import ./state { database, steward_role }
import ./stewards
import ./trials
import ./old_data
import ./warehouse
import ./warehouse_keys

fn add_routes(edit router: http.Router<Text>) {
  accounts.add_routes(edit router)
  stewards.add_routes(edit router)
  catalog.add_routes(edit router)
  grants.add_routes(edit router)
  warehouse.add_routes(edit router)
  warehouse_keys.add_routes(edit router)
  reports.add_routes(edit router)
  reviews.add_routes(edit router)
  trials.add_routes(edit router)
  requests.add_routes(edit router)
  router.health("/healthz", () => true)
}

fn sign_in(request: http.SignInRequest) -> auth.SignIn<Text> {
  members.identify_caller(request, database.members())
}

fn main() {
  system.private_file_modes()  // so that this machine's other users can't read what it saves
  host = settings.host("HOST") else "127.0.0.1"
  port = settings.port("PORT") else 8080
  http_config = http.Config { staff_role: steward_role, logged_params: ["analyst", "table", "id"] }

  // Check the settings first, since opening the data may upgrade it, and that can't be undone.
  http_config.validate(host)
  with saved_state.Store = saved_state_disk.open(database) {
    members.add_admin_from_env_with(
      "STEWARD_NAME",
      "STEWARD_PASSWORD",
      database,
      steward_role,
      (draft, steward) => names.check_never_anothers(draft.state, steward.to_member()),
    )
    old_data.find_first_queries()
    cores.each(config.core_count(port), _ => {
      http.serve(
        host,
        port,
        http_config,
        sign_in,
        http.coded_errors,
        add_routes,
        store: database.upkeep(),
      )
    })
  }
}
