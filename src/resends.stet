// A write that's resent under its Idempotency-Key mustn't report success for something that's gone.
// `router.change` sees to that if the reply has the row's `Id` and the path names the project. This
// is for the other writes: a quota's and a member's replies have no `Id`, and a new project's path
// can't name it. The library has no hook for a test of our own, so this builds the route from the
// library's parts.
import error
import json
import serving
import type_parts
import server/db { ForAdmit, Recorded, Tx }
import server/http { Input, Planned, Writes }
import server/marks
import server/repeats
import server/row_ids { Searchable }
import server/verbs { Caller, Outcome }
import ./access { Identity }

// In this file, `Who` is a handler's first parameter, such as `Designer`, and `Inputs` are those
// that it reads from the path and the body.

// Says whether what a write did is still there. It's given the first reply, and the handler's
// inputs.
type StillStands<Who: Any, Inputs: record of Input> = readonly fn(
  Who,
  edit Tx,
  http.Response,
  ..Inputs,
) -> Bool fails error.Error | json.Error allowing serving.Reads

// Like `router.change`, but a repeat only gets its first reply while `still_stands` says so, and
// otherwise gets 409.
pub fn change<Who: Caller<Identity>, Inputs: record of Input, Answer: Searchable + Outcome of Recorded>(
  edit router: http.Router<Identity>,
  route: Route<Who, Inputs>,
  handler: pure fn(Who, edit Tx, ..Inputs) -> Answer fails error.Error allowing marks.InTx,
  still_stands: StillStands<Who, Inputs>,
) {
  from handler, still_stands

  router.writes(
    route.planned,
    call => {
      // This is the work of `router.change`. For a new key, or none, it admits the caller, runs the
      // handler and keeps the reply, in one transaction. For a repeat, it returns the kept reply.
      response = verbs.change_once<http.Router<Identity>, Who, Inputs, Answer, error.Error>(
        call,
        repeats.key_sent(call),
        :optional,
        (caller, tx) => handler(caller, edit tx, ..call.inputs<Inputs>()),
      )
      if not response.is_repeat { return response }

      // That transaction is over, and only an admitted caller can read a project, so they're
      // admitted again. A snapshot doesn't wait for the project's lock. A 404 means that they've
      // just left.
      stands = db.snapshot(tx => {
        still_stands(admit<Who>(call, edit tx), edit tx, response, ..call.inputs<Inputs>())
      }) catch error.Error { status: 404, .. } {
        false
      }

      if not stands { fail already_done() }
      response
    },

    // A body that's too large is refused before the steps above run. This judges the caller first,
    // so that an outsider still gets 404, and the wrong role 403.
    before_body: call => _ = db.snapshot(tx => admit<Who>(call, edit tx)),
  )
}

// Runs the caller's own check, from access.stet.
fn admit<Who: Caller<Identity>>(call: http.Call<Who.By>, edit tx: Tx) -> Who {
  Who.Tx.within(edit tx, own => Who.admit(call.verified(), call.inputs<Who.Given>(), edit own))
}

// It has the library's cause, so it gets the same x-already-done header as the library's own
// refusal.
fn already_done() -> error.Error {
  error.from_cause(
    409,
    "this write was already done, and has since been undone. Fetch the current state instead",
    :already_done,
    code: "already_done",
  )
}

// A method and a path, written as a string. `router.writes` takes a plan for its route, and can't
// see the handler. So this type makes the plan from the handler's types, as the program is built. A
// path that lacks one of the inputs then doesn't compile, and `stet review` can tell who may call
// it.
pub type Route<Who: Caller<Identity>, Inputs> { planned: read Planned<Writes, Who.By> }

pub Route<Who: Caller<Identity>, Inputs: record of Input> is FromLiteral<()> {
  // The compiler calls this with the string, which is all one piece since it has no values in
  // braces.
  fn plan(pieces: [Str], _known: [type_parts.Nothing?]) -> Planned<Writes, Who.By>
      fails type_parts.Refused {
    (inputs, for_caller) = (http.taken_by<Inputs>, http.taken_by<Who.Given>)
    http.plan<Writes, Identity, Who.By>(pieces[0], Who.checks, inputs, for_caller, Who.role)
  }

  fn fill(plan: Planned<Writes, Who.By>, .._holes: ()) -> Route<Who, Inputs> {
    Route { planned: plan }
  }
}
