// A quota makes a species a required native, and sets the fewest of it that the project may have.
// The database refuses any write that would leave one unmet (quota_is_met, in database.stet).
import error
import json { Json }
import sql { Row }
import server/db { Page, Tx }
import server/http
import server/owned
import server/row
import server/verbs { Verbs }
import ./access { Designer, Identity, Member }
import ./bodies { NoBody }
import ./resends
import ./species { Species }
import ./units { Quantity }

pub fn add_routes(edit router: http.Router<Identity>) {
  router.query("GET /projects/:project/quotas", list_quotas)
  resends.change(edit router, "PUT /projects/:project/quotas/:species_id", set_quota, has_quota)
  router.change("DELETE /projects/:project/quotas/:species_id", remove_quota)
}

// `plants` is how many the project has, in all of its beds.
pub data Quota is Json, Row { species_id: Int, minimum: Quantity, plants: Size }

fn counted(member: Member) -> sql.Rows<Quota> {
  """
    select quota.species_id, quota.minimum,
      (select coalesce(sum(planting.remaining), 0) from {member.plantings()}
        where planting.species_id = quota.species_id) as plants
    from {member.quotas()}
    """
}

pub fn find(member: Member, edit tx: Tx, species_id: Int) -> Quota? {
  tx.one<Quota>("select * from {counted(member)} where species_id = {species_id}")
}

pub fn find_each(member: Member, edit tx: Tx, species_ids: [Int]) -> List<Quota> {
  tx.all<Quota>(
    "select * from {counted(member)} where species_id = any({species_ids}) order by species_id"
  )
}

fn list_quotas(member: Member, edit tx: Tx, paging: owned.Wanted<100>) -> Page<Quota> {
  tx.page<Quota>(counted(member), "species_id", paging.page())
}

data NewQuota is Json { minimum: Quantity }

fn set_quota(designer: Designer, edit tx: Tx, species_id: Int, new: NewQuota) -> Quota {
  _ = error.found(tx.find<Species>(designer.member.species(), species_id))
  tx.execute("""
    insert into {designer.quotas()} (species_id, minimum) values ({species_id}, {new.minimum})
    on conflict (project_id, species_id) do update set minimum = excluded.minimum
    """)
  row.required(find(designer.member, edit tx, species_id))
}

// Any minimum will do, as a repeat gets its first reply after any other later change.
fn has_quota(
  designer: Designer,
  edit tx: Tx,
  _first: http.Response,
  species_id: Int,
  _: NewQuota,
) -> Bool {
  find(designer.member, edit tx, species_id) is not none
}

fn remove_quota(designer: Designer, edit tx: Tx, species_id: Int, _: NoBody) {
  tx.must_change("delete from {designer.quotas()} where species_id = {species_id}")
}
