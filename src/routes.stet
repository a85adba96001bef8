// The server's routes.
import server/backend
import server/http
import ./account
import ./account_mail
import ./approvals
import ./counts
import ./dates
import ./due_raises
import ./history
import ./limits
import ./people
import ./plan
import ./proposals
import ./raises
import ./releases
import ./reset
import ./state { database }
import ./team_history

// To keep one user from filling the server, add `calls_per_tenant` (`stet doc OVERLOAD`).
pub fn config() -> http.Config {
  http.Config {
    logged_params: ["id"],  // The log shows each mutation's id, so it mustn't be a secret.
  }
}

// A file's add_routes serves its queries and mutations.
pub fn add(edit router: backend.Router) {
  account.add_routes(edit router)
  approvals.add_routes(edit router)
  counts.add_routes(edit router)
  dates.add_routes(edit router)
  history.add_routes(edit router)
  limits.add_routes(edit router)
  people.add_routes(edit router)
  plan.add_routes(edit router)
  proposals.add_routes(edit router)
  raises.add_routes(edit router)
  releases.add_routes(edit router)
  reset.add_routes(edit router)
  team_history.add_routes(edit router)
  backend.add_sign_out(edit router, database)
  router.background(() => account_mail.send_links(database))
  router.background(() => due_raises.run())
}

// Says who sent each request. Every request passes through here before it reads or changes a plan.
pub fn identify(request: backend.Credentials) -> backend.Identity {
  due_raises.wait_for_checks()
  backend.identify(request, database.members())
}
