// A project's beds. A bed's spacing is the distance from the center of one plant to the next.
import error
import json { Json }
import sql { Row }
import server/db { Page, Tx }
import server/http { Created }
import server/owned
import server/row
import server/row_ids { Id }
import server/verbs { Verbs }
import ./access { Beds, Designer, Identity, Member }
import ./texts { Name }
import ./units { Centimeters }

pub fn add_routes(edit router: http.Router<Identity>) {
  router.query("GET /projects/:project/beds", list_beds)
  router.change("POST /projects/:project/beds", add_bed)
  router.change("PUT /projects/:project/beds/:id", correct_bed)
}

data NewBed is Json { name: Name, spacing_cm: Centimeters }
pub data Bed is Json, Row { id: Id<Beds>, name: Text, spacing_cm: Centimeters }

fn list_beds(member: Member, edit tx: Tx, paging: owned.Wanted<100>) -> Page<Bed> {
  tx.page<Bed>(member.beds(), "id", paging.page())
}

fn add_bed(designer: Designer, edit tx: Tx, new: NewBed) -> Created<Bed> {
  Created(row.required(tx.execute_one<Bed>("""
    insert into {designer.beds()} (name, spacing_cm) values ({new.name}, {new.spacing_cm})
    returning *
    """)))
}

fn correct_bed(designer: Designer, edit tx: Tx, id: Int, new: NewBed) -> Bed {
  error.found(tx.execute_one<Bed>("""
    update {designer.beds()} set name = {new.name}, spacing_cm = {new.spacing_cm}
    where id = {id} returning *
    """))
}
