// A designer starts a project, and chooses who else is on it.
import error
import json { Json }
import sql { Row }
import server/db { Page, Tx }
import server/http { Created, SignedIn }
import server/owned
import server/row
import server/row_ids { Id }
import server/verbs { Verbs }
import ./access { Account, Designer, Identity, Member, Projects }
import ./bodies { NoBody }
import ./resends
import ./texts { Name }
import ./units { Months }

pub fn add_routes(edit router: http.Router<Identity>) {
  router.read("GET /projects", list_projects)
  resends.change(edit router, "POST /projects", add_project, is_on_project)
  router.query("GET /projects/:project", show_project)
  router.query("GET /projects/:project/members", list_members)
  resends.change(edit router, "PUT /projects/:project/members/:account_id", add_member, is_member)
  router.change("DELETE /projects/:project/members/:account_id", remove_member)
}

data NewProject is Json { name: Name, warranty_months: Months }

pub data Project is Json, Row {
  id: Id<Projects>,
  name: Text,
  warranty_months: Months,
  created_at: Moment,
}

fn find(member: Member, edit tx: Tx) -> Project {
  row.required(tx.one<Project>("select * from {member.projects()}"))
}

// How long the warranties in this member's project run for.
pub fn term(member: Member, edit tx: Tx) -> Months {
  claim if succeeds {
    any find returned project { project.warranty_months == result }
  }

  find(member, edit tx).warranty_months
}

fn list_projects(caller: SignedIn<Identity>, paging: owned.Wanted<100>) -> Page<Project> {
  db.page<Project>(access.projects_of(caller), "created_at, id", paging.page())
}

fn add_project(caller: SignedIn<Identity>, edit tx: Tx, new: NewProject) -> Created<Project> {
  projects = access.start_project(edit tx, caller)
  Created(row.required(tx.execute_one<Project>("""
    insert into {projects} (name, warranty_months) values ({new.name}, {new.warranty_months})
    returning *
    """)))
}

fn is_on_project(
  caller: SignedIn<Identity>,
  edit tx: Tx,
  first: http.Response,
  _: NewProject,
) -> Bool {
  created = json.decode<Project>(first.bytes() else panic("a kept reply has its body"))
  tx.find<Project>(access.projects_of(caller), created.id) is not none
}

fn show_project(member: Member, edit tx: Tx) -> Project { find(member, edit tx) }

fn list_members(member: Member, edit tx: Tx, paging: owned.Wanted<100>) -> Page<Account> {
  tx.page<Account>(member.people(), "name, id", paging.page())
}

fn add_member(designer: Designer, edit tx: Tx, account_id: Str, _: NoBody) {
  role = error.found(designer.role_of(edit tx, account_id))
  tx.execute("""
    insert into {designer.seats()} (who, role) values ({account_id}, {role})
    on conflict (tenant, who) do nothing
    """)
}

fn is_member(
  designer: Designer,
  edit tx: Tx,
  _first: http.Response,
  account_id: Str,
  _: NoBody,
) -> Bool {
  tx.find<Account>(designer.member.people(), account_id) is not none
}

// Whoever removes someone is a designer who stays, so a project always has one.
fn remove_member(designer: Designer, edit tx: Tx, account_id: Str, _: NoBody) {
  if account_id == designer.member.account_id {
    fail error.conflict("another designer has to remove you", code: "own_membership")
  }

  tx.must_change("delete from {designer.seats()} where who = {account_id}")
}
