// A write that's resent under its Idempotency-Key mustn't report success for something that's gone.
// `router.change` sees to that if the reply has the row's `Id` and the path names the project. This
// is for the other writes.
import error
import json
import serving
import type_parts
import server/db { ForAdmit, Recorded, Tx }
import server/http { Input, Planned, Writes }
import server/marks
import server/repeats
import server/row_ids { Searchable }
import server/verbs { Caller, Outcome }
import ./access { Identity }

// It's given the first reply, and then the handler's inputs.
type StillStands<W: Any, A: record of Input> = readonly fn(
  W,
  edit Tx,
  http.Response,
  ..A,
) -> Bool fails error.Error | json.Error allowing serving.Reads

// Like `router.change`, but a repeat only gets its first reply while `still_stands` says so, and
// otherwise gets 409.
pub fn change<W: Caller<Identity>, A: record of Input, O: Searchable + Outcome of Recorded>(
  edit router: http.Router<Identity>,
  route: Route<W, A>,
  handler: pure fn(W, edit Tx, ..A) -> O fails error.Error allowing marks.InTx,
  still_stands: StillStands<W, A>,
) {
  from handler, still_stands

  router.writes(
    route.planned,
    call => {
      response = verbs.change_once<http.Router<Identity>, W, A, O, error.Error>(
        call,
        repeats.key_sent(call),
        :optional,
        (caller, tx) => handler(caller, edit tx, ..call.inputs<A>()),
      )
      if not response.is_repeat { return response }

      // The caller may have only just left.
      stands = db.snapshot(tx => {
        still_stands(admit<W>(call, edit tx), edit tx, response, ..call.inputs<A>())
      }) catch error.Error { status: 404, .. } {
        false
      }

      if not stands { fail already_done() }
      response
    },
    before_body: call => _ = db.snapshot(tx => admit<W>(call, edit tx)),
  )
}

fn admit<W: Caller<Identity>>(call: http.Call<W.By>, edit tx: Tx) -> W {
  W.Tx.within(edit tx, own => W.admit(call.verified(), call.inputs<W.Given>(), edit own))
}

fn already_done() -> error.Error {
  error.from_cause(
    409,
    "this write was already done, and has since been undone. Fetch the current state instead",
    :already_done,
    code: "already_done",
  )
}

// A method and a path, which are checked against the handler as those of `router.change` are.
pub type Route<W: Caller<Identity>, A> { planned: read Planned<Writes, W.By> }

pub Route<W: Caller<Identity>, A: record of Input> is FromLiteral<()> {
  fn plan(pieces: [Str], _known: [type_parts.Nothing?]) -> Planned<Writes, W.By>
      fails type_parts.Refused {
    (inputs, for_caller) = (http.taken_by<A>, http.taken_by<W.Given>)
    http.plan<Writes, Identity, W.By>(pieces[0], W.checks, inputs, for_caller, W.role)
  }

  fn fill(plan: Planned<Writes, W.By>, .._holes: ()) -> Route<W, A> { Route { planned: plan } }
}
