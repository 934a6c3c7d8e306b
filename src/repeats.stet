// A repeat under an idempotency key skips only the function that's given to `database.write`. These
// are for a route that does anything else first.
import server/http { Request, Response, Staff }
import server/marks
import server/saved_state { Edit, Tx }
import ./state { database, State }

// Only `try_write` refuses with this status, and no client is sent it.
const put_off = 412

// Makes the request's write, unless `change` returns none, which it has to do before any edit. The
// request may then write again. A repeat gets its first reply either way.
pub inline fn try_write(
  steward: Staff<Text>,
  request: Request,
  change: Edit<State, Response?>,
) -> Response? {
  reply = database.write(request, steward, (state, tx) => {
    if change(edit state, edit tx) is some(made) { return made }

    // Rolling back and refusing leaves the key unused.
    tx.rollback()
    http.empty(put_off)
  })

  if reply.status == put_off { none } else { reply }
}

// Returns what a repeat is answered, or none if this isn't one. It fails as the write would, if the
// key was used for another request.
pub fn first_reply(steward: Staff<Text>, request: Request) -> Response? {
  reply = try try_write(steward, request, (_, _) => none)
  if reply.is_repeat { reply } else { none }
}

// Saves part of a request's work ahead of its write, in one change for each step. Both functions
// are given the step's number, from 0. For a repeat, it stops and returns the reply. It looks
// before each step, since the key may have been used since the last.
pub inline fn save_in_steps(
  steward: Staff<Text>,
  request: Request,
  has_step: fn(Int) -> Bool,
  step: pure fn(edit State, Tx, Int) allowing marks.InTx,
) -> Response? {
  var number = 0
  while has_step(number) {
    if first_reply(steward, request) is some(reply) { return reply }
    database.change(steward, (state, tx) => step(edit state, tx, number))
    number += 1
  }

  none
}
