// A repeat under an idempotency key skips only the function that's given to `database.write`. These
// are for a route that does anything else first.
import server/http { Request, Response, Staff }
import server/saved_state { Edit }
import ./state { database, State }

// Returns what a repeat is answered, or none if this isn't one. It fails as the write would, if the
// key was used for another request.
pub fn first_reply(steward: Staff<Text>, request: Request) -> Response? {
  reply = database.write(request, steward, (_, tx) => {
    // Rolling back and refusing leaves the key unused, and lets the request write again.
    tx.rollback()
    http.empty(409)
  })

  if reply.is_repeat { reply } else { none }
}

// Saves part of a request's work ahead of its write. For a repeat, it returns the reply instead.
// Each step looks, since the key may have been used since the last.
pub inline fn save_step(steward: Staff<Text>, request: Request, step: Edit<State>) -> Response? {
  if first_reply(steward, request) is some(reply) { return reply }
  database.change(steward, step)
  none
}
