// A contractor asks to replace some of a planting with another species. This finds, judges and
// saves such a request, alone or for a package. request_routes.stet has its routes.
import error
import json { Json }
import sql { Row }
import server/db { Tx }
import server/row
import server/row_ids { Id }
import ./access { Beds, Contractor, Member, Plantings, Requests, SpeciesTable }
import ./beds { Bed }
import ./dates { PlantingDate }
import ./decisions { Status }
import ./plantings { Planting }
import ./projects
import ./quotas
import ./seasons { Season }
import ./species { Species }
import ./swaps { NativeCount, Obstacle, Proposal }
import ./texts { Remark }
import ./units { Quantity }
import ./warranties

pub data Request is Json, Row {
  id: Id<Requests>,
  planting_id: Int,  // which may have been deleted, if this was rejected or withdrawn
  species_id: Int,   // the replacement's
  quantity: Quantity,
  planted_on: PlantingDate,
  note: Text?,
  requested_by: Text,
  requested_at: Moment,
  status: Status,
  decided_by: Text?,
  decided_at: Moment?,
  rejection_reason: Text?,
  replacement_id: Int?,  // the planting that its approval made
  package_id: Int?,      // if it's decided with others, and never alone
}

pub fn find(member: Member, edit tx: Tx, id: Int) -> Request {
  error.found(tx.find<Request>(member.requests(), id))
}

// Finds a request that can be decided by itself.
pub fn find_pending(member: Member, edit tx: Tx, id: Int) -> Request {
  request = find(member, edit tx, id)
  request.check_is_lone()
  decisions.check_is_pending("request", request.status)
  request
}

pub fn Request.check_is_lone(self) {
  if @package_id is some(package_id) {
    fail error.conflict("that request is decided with package {package_id}", code: "in_package")
  }
}

// ## What stands in a request's way

// Gathers what the rules need to know of a lone request, as it is now. The database keeps each of
// these rows in place while the request is pending.
pub fn Request.proposal(self, member: Member, edit tx: Tx) -> Proposal {
  claim if succeeds {
    result.quantity == @quantity and result.planted_on == @planted_on and result.package is none
  }

  // It's judged by the time at which it's looked at, however long ago it was made.
  claim if succeeds { Clock.now returned result.now }

  // The season and the spread are those of the species that's asked for.
  claim if succeeds {
    any Tx.find<Species, sql.Rows<SpeciesTable>, Int>(_, _, id) returned some(wanted) {
      id == @species_id
        and result.season == Season { start: wanted.season_start, end: wanted.season_end }
        and result.spread_cm == wanted.spread_cm
    }
  }

  // The plants left, the spacing and the quota are those of the planting that gives way.
  claim if succeeds {
    any Tx.find<Planting, sql.Rows<Plantings>, Int>(_, _, id) returned some(replaced) {
      id == @planting_id
        and result.remaining == replaced.remaining
        and has_read_spacing(replaced.bed_id, result.spacing_cm)
        and has_read_quota(replaced.species_id, result.quota)
    }
  }

  // So is the cover, and the term is the project's.
  claim if succeeds {
    warranties.last_day(_, _, @planting_id) returned result.covered_through
      and projects.term returned result.warranty_months
  }

  planting = row.required(tx.find<Planting>(member.plantings(), @planting_id))
  replacement = row.required(tx.find<Species>(member.species(), @species_id))
  quota = quotas.find(member, edit tx, planting.species_id)
  Proposal {
    quantity: @quantity,
    planted_on: @planted_on,
    warranty_months: projects.term(member, edit tx),
    now: Clock.now(),
    season: replacement.season(),
    spread_cm: replacement.spread_cm,
    spacing_cm: row.required(tx.find<Bed>(member.beds(), planting.bed_id)).spacing_cm,
    remaining: planting.remaining,
    quota: quota.map(found => NativeCount { plants: found.plants, minimum: found.minimum }),
    covered_through: warranties.last_day(member, edit tx, @planting_id),
  }
}

spec fn has_read_spacing(bed_id: Int, spacing_cm: Int) -> Bool {
  any Tx.find<Bed, sql.Rows<Beds>, Int>(_, _, id) returned some(bed) {
    id == bed_id and bed.spacing_cm == spacing_cm
  }
}

spec fn has_read_quota(species_id: Int, count: NativeCount?) -> Bool {
  any quotas.find(_, _, id) returned quota {
    id == species_id and quota?.plants == count?.plants and quota?.minimum == count?.minimum
  }
}

pub data Explained is Json { code: Obstacle, message: Text }
pub Explained is row_ids.Searchable { skip message }

pub fn explain(proposal: Proposal) -> List<Explained> {
  proposal.obstacles().map(code => Explained { code, message: proposal.explain(code) })
}

// ## Saving one

pub data NewRequest is Json {
  planting_id: Int,
  species_id: Int,
  quantity: Quantity,
  planted_on: PlantingDate,
  note: Remark? = none,
}

// It's saved even if it has obstacles, since the designer may change what stands in its way.
pub fn save(contractor: Contractor, edit tx: Tx, new: NewRequest, package_id: Int?) -> Request {
  member = contractor.member
  planting = tx.find<Planting>(member.plantings(), new.planting_id)
    else fail error.not_found("there's no such planting")
  _ = tx.find<Species>(member.species(), new.species_id)
    else fail error.not_found("there's no such species")
  if new.species_id == planting.species_id {
    fail error.bad_request("the replacement has to be another species", code: "same_species")
  }

  row.required(tx.execute_one<Request>("""
    insert into {contractor.own_requests()}
      (planting_id, species_id, quantity, planted_on, note, package_id)
    values ({new.planting_id}, {new.species_id}, {new.quantity}, {new.planted_on}, {new.note},
      {package_id})
    returning *
    """))
}
