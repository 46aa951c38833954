// Who is calling, and which rows they may reach. A statement takes each table from one of these
// functions, and the library adds the owner's condition, so a handler can't forget it.

import error
import json { Json }
import keys
import sql { Row }
import server/auth
import server/db { Tx }
import server/http { SignedIn, Staff }
import server/owned
import server/row
import server/row_ids { Id }
import server/tables { Admits, OfTenant }
import server/verbs

// ## Accounts

// The library knows a role by its number, and takes the last for its staff. An account's role never
// changes.
pub type Role = owner | contractor | designer | admin
pub Role is Json, Row

pub type Accounts {}

Accounts is tables.OfMember {
  name = "account"
  member_column = "id"
  fixed = ["role"]
}

pub Accounts is row_ids.Table {
  fn column() -> row_ids.Column { Accounts.whole().ids_in("id") }
}

pub data Account is Json, Row { id: Id<Accounts>, name: Text, role: Role }

// The first migration adds this account.
const admin_id: Str = "admin"

// Whose account a request signed in to, and with which token. The admin's has no stored hash.
pub type Identity { account_id: Text, token_hash: [u8; 32]? }

data TokenOwner is Row { id: Text, role: Role }

// The admin's token is a setting. Every other is stored, as its hash.
pub fn sign_in(request: http.SignInRequest, admin_token: keys.Key) -> auth.SignIn<Identity> {
  proof = auth.verify_key("ADMIN_TOKEN", request.bearer(), admin_token) catch e {
    return auth.key_unavailable(e)
  }

  if proof is not none {
    return auth.by_proof_lookup_with_id(
      proof,
      _ => :found(Identity { account_id: admin_id, token_hash: none }, Int(Role.admin)),
      who => who.account_id,
    )
  }

  auth.by_hash_with_id(request.bearer(), find_token, who => who.account_id)
}

fn find_token(hash: [u8; 32]) -> auth.LookupResult<Identity> {
  owner = Accounts.whole().find_by_token<TokenOwner>("token_hash", hash) else return :unknown
  :found(Identity { account_id: owner.id, token_hash: hash }, Int(owner.role))
}

data CurrentToken is Row { token_hash: [u8; 32]? }

// A token may end while its write waits. This refuses the write if it has, and otherwise keeps the
// token from being replaced until the commit. Call it after taking a project's lock, so that the
// admin doesn't have to wait for that too.
pub fn hold_token(edit tx: Tx, by: SignedIn<Identity>) {
  claim if succeeds {
    any Tx.one<CurrentToken>(_, _) returned some(current) { current.token_hash == by.id.token_hash }
  }

  own_account = Accounts.writable(by.owner())
  lock: sql.Fragment<CurrentToken> = if is_snapshot(edit tx) { "" } else { "for update" }
  current = row.required(tx.one<CurrentToken>("select token_hash from {own_account} {lock}"))
  if current.token_hash != by.id.token_hash { fail error.new(401, "that token has been replaced") }
}

// A writer is also admitted in a snapshot, as before their body is refused for its size. That can't
// lock a row, and has no need to, since it saves nothing.
fn is_snapshot(edit tx: Tx) -> Bool {
  row.required(tx.one<Bool>("select current_setting('transaction_read_only') = 'on'"))
}

// The admin's own is left out, so that it can't be given a token that outlasts the setting.
pub fn accounts_for_admin(admin: Staff<Identity>) -> sql.Writable<Accounts, sql.Everyone> {
  Accounts.whole().for_staff(admin).where("role <> 'admin'")
}

// ## Callers in a project
// Each project is a tenant, and each of its members has their account's role there.

data Membership is Row { role: Role }
pub type Seats = tables.Seats<Membership>

data InProject { project: Text }

// Anyone on the project that the path names. They may read all of it. Others get 404.
pub check Member { project: owned.Tenant, pub account_id: Text, role: Role }

// In a write, this waits for the project's lock and holds it until the commit.
fn admit_member(edit tx: Tx, by: SignedIn<Identity>, given: InProject) -> Member {
  (project, membership) = Seats.admit_in(edit tx, by.owner(), given.project, lock: true)
  Member { project, account_id: by.id.account_id, role: membership.role }
}

pub Member is verbs.Caller<Identity> {
  checks = ["member"]
  may_write = false
  fn admit(take by: SignedIn<Identity>, given: InProject, edit tx: Tx) -> Member {
    admit_member(edit tx, by, given)
  }
}

pub check Designer { pub member: Member }

pub Designer is verbs.Caller<Identity> {
  checks = ["member", "designer"]
  fn admit(take by: SignedIn<Identity>, given: InProject, edit tx: Tx) -> Designer {
    claim if succeeds { result.member.role == :designer }

    member = admit_member(edit tx, by, given)
    if member.role != :designer { fail error.forbidden("only a designer may do that") }
    hold_token(edit tx, by)
    Designer { member }
  }
}

pub check Contractor { pub member: Member, author: auth.Owner }

pub Contractor is verbs.Caller<Identity> {
  checks = ["member", "contractor"]
  fn admit(take by: SignedIn<Identity>, given: InProject, edit tx: Tx) -> Contractor {
    claim if succeeds { result.member.role == :contractor }

    member = admit_member(edit tx, by, given)
    if member.role != :contractor { fail error.forbidden("only a contractor may do that") }
    hold_token(edit tx, by)
    Contractor { member, author: by.owner() }
  }
}

// ## Projects

pub type Projects {}

Projects is tables.OfTenant {
  name = "project"
  tenant_column = "id"
}

pub Projects is row_ids.Table {
  fn column() -> row_ids.Column { Projects.whole().ids_in("id") }
}

// Returns the place for a new project's row. The caller becomes its first designer.
pub fn start_project(edit tx: Tx, caller: SignedIn<Identity>) -> sql.Writable<Projects> {
  if caller.role != Int(Role.designer) { fail error.forbidden("only a designer may do that") }
  hold_token(edit tx, caller)
  Projects.writable(owned.create_tenant(edit tx, caller.owner(), Role.designer.name))
}

pub fn projects_of(caller: SignedIn<Identity>) -> sql.Rows<Projects> {
  Projects.readable_in(Seats.tenants_of(caller.owner()))
}

pub fn Member.projects(self) -> sql.Rows<Projects> { Projects.readable(@project) }

pub fn Member.people(self) -> sql.Rows<Account> {
  Accounts.readable_of_members(Seats.members_of(@project))
}

pub fn Designer.seats(self) -> sql.Writable<Seats> { Seats.writable(@member.project) }

data AccountRole is Row { role: Role }

// A designer may add anyone whose id they know, apart from the admin, so this looks outside the
// project.
pub fn Designer.role_of(self, edit tx: Tx, account_id: Str) -> Role? {
  found: sql.Rows<AccountRole> =
    Accounts.whole().any_owner_read("id = {account_id} and role <> 'admin'")
  tx.one<Role>("select role from {found}")
}

// ## The design

pub type SpeciesTable {}

SpeciesTable is tables.OfTenant {
  name = "species"
  tenant_column = "project_id"
}

pub SpeciesTable is row_ids.Table {
  Key = Int
  fn column() -> row_ids.Column { SpeciesTable.whole().ids_in("id") }
}

pub fn Member.species(self) -> sql.Rows<SpeciesTable> { SpeciesTable.readable(@project) }

pub fn Designer.species(self) -> sql.Writable<SpeciesTable> {
  SpeciesTable.writable(@member.project)
}

pub type Beds {}

Beds is tables.OfTenant {
  name = "bed"
  tenant_column = "project_id"
}

pub Beds is row_ids.Table {
  Key = Int
  fn column() -> row_ids.Column { Beds.whole().ids_in("id") }
}

pub fn Member.beds(self) -> sql.Rows<Beds> { Beds.readable(@project) }
pub fn Designer.beds(self) -> sql.Writable<Beds> { Beds.writable(@member.project) }

pub type Plantings {}

Plantings is tables.OfTenant {
  name = "planting"
  tenant_column = "project_id"
  fixed = ["bed_id", "species_id", "quantity", "replaced_id", "original_id"]
}

pub Plantings is row_ids.Table {
  Key = Int
  fn column() -> row_ids.Column { Plantings.whole().ids_in("id") }
}

pub fn Member.plantings(self) -> sql.Rows<Plantings> { Plantings.readable(@project) }
pub fn Designer.plantings(self) -> sql.Writable<Plantings> { Plantings.writable(@member.project) }

pub type Warranties {}

Warranties is tables.OfTenant {
  name = "warranty"
  tenant_column = "project_id"
  fixed = ["planting_id"]
}

pub fn Member.warranties(self) -> sql.Rows<Warranties> { Warranties.readable(@project) }

pub fn Designer.warranties(self) -> sql.Writable<Warranties> {
  Warranties.writable(@member.project)
}

pub type Quotas {}

Quotas is tables.OfTenant {
  name = "quota"
  tenant_column = "project_id"
}

pub fn Member.quotas(self) -> sql.Rows<Quotas> { Quotas.readable(@project) }
pub fn Designer.quotas(self) -> sql.Writable<Quotas> { Quotas.writable(@member.project) }

// ## Requests

pub type Requests {}

Requests is tables.OfAuthor {
  name = "request"
  tenant_column = "project_id"
  author_column = "requested_by"
  fixed = ["planting_id", "species_id", "quantity", "planted_on", "package_id"]
}

pub Requests is row_ids.Table {
  Key = Int
  fn column() -> row_ids.Column { Requests.whole().ids_in("id") }
}

pub fn Member.requests(self) -> sql.Rows<Requests> { Requests.readable(@project) }

pub fn Contractor.own_requests(self) -> sql.Writable<Requests> {
  Requests.mine(@member.project, @author)
}

pub fn Designer.requests(self) -> tables.ByAnyone<Requests> { Requests.by_anyone(@member.project) }

pub type Packages {}

Packages is tables.OfAuthor {
  name = "package"
  tenant_column = "project_id"
  author_column = "requested_by"
  fixed = ["note"]
}

pub Packages is row_ids.Table {
  Key = Int
  fn column() -> row_ids.Column { Packages.whole().ids_in("id") }
}

pub fn Member.packages(self) -> sql.Rows<Packages> { Packages.readable(@project) }

pub fn Contractor.own_packages(self) -> sql.Writable<Packages> {
  Packages.mine(@member.project, @author)
}

pub fn Designer.packages(self) -> tables.ByAnyone<Packages> { Packages.by_anyone(@member.project) }
