// A contractor sends several swaps as a package. Each becomes a request, and they're all decided
// together. Like a request, a package is pending until then, and after that it never changes.
import error
import format
import json { Json }
import sql { Row }
import server/db { Page, Tx }
import server/http { Created }
import server/owned
import server/row
import server/row_ids { Id }
import server/verbs { Verbs }
import ./access { Contractor, Designer, Identity, Member, Packages, Requests }
import ./bodies { NoBody }
import ./dates { PlantingDate }
import ./decisions { Filter, Rejection, Status }
import ./package_rules { Facts, Part }
import ./projects
import ./quotas
import ./requests { Explained, NewRequest, Request }
import ./swaps { NativeCount }
import ./texts { Remark }
import ./units { Quantity }

pub fn add_routes(edit router: http.Router<Identity>) {
  router.query("GET /projects/:project/packages", list_packages)
  router.change("POST /projects/:project/packages", add_package)
  router.query("GET /projects/:project/packages/:id", show_package)
  router.change("POST /projects/:project/packages/:id/reject", reject)
  router.change("POST /projects/:project/packages/:id/withdraw", withdraw)
}

pub data Package is Json, Row {
  id: Id<Packages>,
  note: Text?,
  requested_by: Text,
  requested_at: Moment,
  status: Status,
  decided_by: Text?,
  decided_at: Moment?,
  rejection_reason: Text?,
}

fn find(member: Member, edit tx: Tx, id: Int) -> Package {
  error.found(tx.find<Package>(member.packages(), id))
}

pub fn find_pending(member: Member, edit tx: Tx, id: Int) -> Package {
  package = find(member, edit tx, id)
  decisions.check_is_pending("package", package.status)
  package
}

// Gathers what the rules need to know of a pending package, as it is now. It takes three
// statements, and counts each native once, however many swaps there are.
pub fn gather_facts(member: Member, edit tx: Tx, id: Int) -> Facts {
  // It's judged by the time at which it's looked at, and by the project's term.
  claim if succeeds { Clock.now returned result.now }
  claim if succeeds { projects.term returned result.warranty_months }

  parts = tx.all<Part>("""
    select request.*, species.season_start, species.season_end, species.spread_cm, bed.spacing_cm,
      planting.species_id as replaced_species_id, planting.remaining,
      warranty.ends_on as covered_through
    from {member.requests()}
    join {member.species()} on species.id = request.species_id
    join {member.plantings()} on planting.id = request.planting_id
    join {member.beds()} on bed.id = planting.bed_id
    join {member.warranties()} on warranty.planting_id = planting.id
    where request.package_id = {id} order by request.id
    """)
  touched = parts.flat_map(part => [part.replaced_species_id, part.request.species_id])
  natives = Map.of(quotas.find_each(member, edit tx, touched), quota => {
    (quota.species_id, NativeCount { plants: quota.plants, minimum: quota.minimum })
  })

  warranty_months = projects.term(member, edit tx)
  Facts { parts, natives, warranty_months, now: Clock.now() }
}

// ## Showing one

// The bed and the replaced species are the planting's, so they're gone once that's deleted.
pub data Names is Json, Row { bed: Text?, species: Text, replaced_species: Text? }

data Named is Row { request: Request, names: Names }

// Beds and species are never deleted, so a repeated reply may always show their names.
pub data ShownRequest is Json {
  request: format.Flat<Request>,
  names: format.Flat<Names>,
  obstacles: List<Explained>?,
}

pub ShownRequest is row_ids.Searchable { skip names }

pub data QuotaChange { species_id: Int, minimum: Quantity, before: Size, after: Int }

// Only a pending package has quotas, and requests with obstacles.
pub data ShownPackage is Json {
  package: format.Flat<Package>,
  requests: List<ShownRequest>,
  quotas: List<QuotaChange>?,
}

pub fn show_package(member: Member, edit tx: Tx, id: Int) -> ShownPackage {
  package = find(member, edit tx, id)
  facts = if package.status == :pending { gather_facts(member, edit tx, id) } else { none }
  ShownPackage {
    package: format.Flat(package),
    requests: find_requests(member, edit tx, id).map(named => ShownRequest {
      request: format.Flat(named.request),
      names: format.Flat(named.names),
      obstacles: facts.map(known => requests.explain(known.proposal_for(named.request))),
    }),
    quotas: facts.map(quota_changes),
  }
}

fn quota_changes(facts: Facts) -> List<QuotaChange> {
  facts.natives.map((species_id, count) => QuotaChange {
    species_id,
    minimum: count.minimum,
    before: count.plants,
    after: count.plants - facts.lost(species_id),
  })
}

fn find_requests(member: Member, edit tx: Tx, id: Int) -> List<Named> {
  tx.all<Named>("""
    select request.*, bed.name as bed, species.name as species,
      replaced_species.name as replaced_species
    from {member.requests()}
    join {member.species()} on species.id = request.species_id
    left join {member.plantings()} on planting.id = request.planting_id
    left join {member.beds()} on bed.id = planting.bed_id
    left join {member.species()} replaced_species on replaced_species.id = planting.species_id
    where request.package_id = {id} order by request.id
    """)
}

fn list_packages(
  member: Member,
  edit tx: Tx,
  filter: Filter,
  paging: owned.Wanted<100>,
) -> Page<Package> {
  tx.page<Package>(filter.apply(member.packages()), "id", paging.page())
}

// ## Sending one

data NewSwap { planting_id: Int, species_id: Int, quantity: Quantity, planted_on: PlantingDate }
type NewSwaps = List<NewSwap> where 1 <= it.size <= 200, "must have 1 to 200 swaps"
data NewPackage is Json { note: Remark? = none, swaps: NewSwaps }

// The requests are saved in turn, so their ids keep the order in which they were sent.
fn add_package(contractor: Contractor, edit tx: Tx, new: NewPackage) -> Created<ShownPackage> {
  id = row.required(
    tx.execute_one<Int>(
      "insert into {contractor.own_packages()} (note) values ({new.note}) returning id"
    )
  )
  for index, swap in new.swaps {
    NewSwap { planting_id, species_id, quantity, planted_on } = swap
    request = NewRequest { planting_id, species_id, quantity, planted_on }
    _ = requests.save(contractor, edit tx, request, package_id: id) catch error.Error(refusal) {
      fail if refusal.status < 500 { error.with_field(refusal, "swaps[{index}]") } else { refusal }
    }
  }

  Created(show_package(contractor.member, edit tx, id))
}

// ## Ending one

fn reject(designer: Designer, edit tx: Tx, id: Int, sent: Rejection) -> ShownPackage {
  _ = find_pending(designer.member, edit tx, id)
  (rejection, now) = (decisions.rejection(designer, sent), Clock.now())
  rejection.save<Packages>(edit tx, designer.packages(), "id = {id}", at: now)
  rejection.save<Requests>(edit tx, designer.requests(), "package_id = {id}", at: now)
  show_package(designer.member, edit tx, id)
}

// Another contractor's package gets 404.
fn withdraw(contractor: Contractor, edit tx: Tx, id: Int, _: NoBody) -> ShownPackage {
  _ = find_pending(contractor.member, edit tx, id)
  (withdrawal, now) = (decisions.withdrawal(contractor), Clock.now())
  withdrawal.save<Packages>(edit tx, contractor.own_packages(), "id = {id}", at: now)
  withdrawal.save<Requests>(edit tx, contractor.own_requests(), "package_id = {id}", at: now)
  show_package(contractor.member, edit tx, id)
}
