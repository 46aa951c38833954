// What deciding a request and deciding a package have in common. Each is pending until a designer
// approves or rejects it, or its author withdraws it, and after that it never changes.
import error
import json { Json }
import sql { Row }
import server/db { Tx }
import server/http
import ./access { Contractor, Designer }
import ./texts { Remark }

pub type Status = pending | approved | rejected | withdrawn
pub Status is Json, Row

// `noun` is "request" or "package".
pub fn check_is_pending(noun: Literal, status: Status) {
  if status != :pending {
    fail error.conflict("that {noun} is already {status}", code: "already_decided")
  }
}

// ## Listing by status

pub data Filter is http.Query { status: Status? = none }

pub fn Filter.apply<T: sql.Named>(self, take rows: sql.Rows<T>) -> sql.Rows<T> {
  status = @status else return rows
  rows.where("status = {status}")
}

// ## Rejecting and withdrawing

pub data Rejection is Json { reason: Remark }

// A decision that replaces no plants.
pub type Ending { status: Status, by: Text, reason: Text? = none }

pub fn rejection(designer: Designer, sent: Rejection) -> Ending {
  Ending { status: :rejected, by: designer.member.account_id, reason: sent.reason }
}

pub fn withdrawal(contractor: Contractor) -> Ending {
  Ending { status: :withdrawn, by: contractor.member.account_id }
}

// Saves this in the chosen requests or packages. `rows` are those that the caller may end, and the
// transaction fails with 404 if none of them is chosen.
//
// A package gives the server's time in `at`, taken once it has the project's lock, as an approval
// does. A lone request gives none, and gets the database's time from before that wait. No rule
// needs them to differ, but members see these times, so making them one would change answers.
pub fn Ending.save<Table: sql.Named>(
  self,
  edit tx: Tx,
  rows: any sql.Hole,
  chosen: sql.Where<Table>,
  at: Moment? = none,
) {
  tx.must_change("""
    update {rows}
    set status = {@status}, rejection_reason = {@reason}, decided_by = {@by},
      decided_at = coalesce({at}, now())
    where {chosen}
    """)
}
