// A designer gives a planting another date, and its warranty moves with it. Admitting them has
// locked the project, so the facts that the rules are given are still true at the commit.
import error
import json { Json }
import time { Date }
import server/db { Tx }
import server/http
import server/row
import server/verbs { Verbs }
import ./access { Designer, Identity, Member }
import ./dates
import ./plantings { Planting }
import ./projects
import ./reschedule_rules { Move, Obstacle, Replacement }
import ./species { Species }
import ./warranties

pub fn add_routes(edit router: http.Router<Identity>) {
  router.change("POST /projects/:project/plantings/:id/reschedule", reschedule)
}

data NewDate is Json { planted_on: Date }

fn reschedule(designer: Designer, edit tx: Tx, id: Int, new: NewDate) -> Planting {
  // It only saves the date that was sent, for the planting that was named, if nothing is in the
  // way.
  claim before save(_, _, saved_id, move) {
    saved_id == id and move.to == new.planted_on and move.obstacle() is none
  }

  // It has no way to write to a request or a package.
  claim never uses access.Designer.requests
  claim never uses access.Designer.packages

  to = dates.check_designers_date(new.planted_on, Clock.now())
  member = designer.member
  planting = plantings.find(member, edit tx, id)
  move = Move {
    to,
    warranty_months: projects.term(member, edit tx),
    replacement: as_replacement(member, edit tx, planting),
  }

  if move.obstacle() is some(obstacle) { fail error.with_field(refusal(obstacle), "planted_on") }
  save(designer, edit tx, id, move)
}

fn as_replacement(member: Member, edit tx: Tx, planting: Planting) -> Replacement? {
  replaced_id = try planting.replaced_id
  approved_at = row.required(tx.one<Moment>("""
    select decided_at from {member.requests()}
    where replacement_id = {planting.id} and decided_at is not null
    """))
  Replacement {
    planted_on: planting.planted_on,
    season: row.required(tx.find<Species>(member.species(), planting.species_id)).season(),
    approved_at,
    replaced_cover: warranties.last_day(member, edit tx, replaced_id),
  }
}

fn refusal(obstacle: Obstacle) -> error.Error {
  match obstacle {
    :out_of_season =>
      error.conflict("must be in the replacement's planting season", code: "out_of_season")
    :date_too_far => error.conflict(
      "must be within five years of the replacement's approval",
      code: "date_too_far",
    )
  }
}

fn save(designer: Designer, edit tx: Tx, id: Int, move: Move) -> Planting {
  // The warranty moves once, to the end that the rules gave it, and its chain has the same term.
  claim before warranties.update_chain(_, _, planting_id, ends_on, months) {
    planting_id == id and ends_on == move.covered_through() and months == move.warranty_months
  }

  claim if succeeds { warranties.update_chain.calls.size == 1 }

  warranties.update_chain(designer, edit tx, id, move.covered_through(), move.warranty_months)
  row.required(
    tx.execute_one<Planting>(
      "update {designer.plantings()} set planted_on = {move.to} where id = {id} returning *"
    )
  )
}
