// Approving a request or a package replaces the plants. Admitting the designer has locked the
// project, so the facts that the rules are given are still true at the commit.
import format
import json { Json }
import server/db { Tx }
import server/http
import server/row
import server/row_ids { Id }
import server/verbs { Verbs }
import ./access { Designer, Identity, Plantings }
import ./bodies { NoBody }
import ./package_rules { Facts }
import ./packages { ShownPackage }
import ./plantings { Planting }
import ./requests { Explained, Request }
import ./swaps { Swap }
import ./warranties

pub fn add_routes(edit router: http.Router<Identity>) {
  router.change("POST /projects/:project/requests/:id/approve", approve)
  router.change("POST /projects/:project/packages/:id/approve", approve_package)
}

// How an approval ends, for a request or a package.
type Outcome<Approved, Obstacle> = approved(Approved) | blocked(Refusal<Obstacle>)

// The same fields as any other error, and the obstacles too.
data Refusal<Obstacle> { error: Literal, code: Literal = "blocked", obstacles: List<Obstacle> }
Refusal<Obstacle: Json> is Json

Outcome<Approved: Json, Obstacle: Json> is http.Reply {
  fn respond(take self) -> http.Response {
    match take self {
      :approved(decided) => http.json(200, json.encode(decided))
      :blocked(refusal) => http.json(409, json.encode(refusal))
    }
  }
}

// ## A lone request

// A blocked request stays pending, since a later swap or a change of design may clear its way.
fn approve(designer: Designer, edit tx: Tx, id: Int, _: NoBody) -> Outcome<Request, Explained> {
  // Only a pending lone request is carried out, with the swap that the rules allowed for its own
  // facts.
  claim before carry_out(_, _, request, swap) {
    request.status == :pending
      and request.package_id is none
      and last requests.find(_, _, id) returned found
      and identical(found, request)
      and last Request.proposal(request, _, _) returned proposal
      and identical(proposal.allow(), some(swap))
  }

  // It's blocked only if it has an obstacle. Otherwise it's carried out, once.
  claim if succeeds {
    last Request.proposal(_, _, _) returned proposal
      and (result is :approved(_)) == proposal.obstacles().is_empty()
  }

  claim if succeeds {
    carry_out.calls.size == if result is :approved(_) { 1 } else { 0 }
  }

  // A refusal lists all of this request's obstacles, and no others.
  claim if succeeds and result is :blocked(refusal) {
    last requests.find(_, _, id) returned request
      and last Request.proposal(request, _, _) returned proposal
      and refusal.obstacles.map(obstacle => obstacle.code) == proposal.obstacles()
  }

  request = requests.find_pending(designer.member, edit tx, id)
  proposal = request.proposal(designer.member, edit tx)
  swap = proposal.allow() else {
    obstacles = requests.explain(proposal)
    return :blocked(Refusal { error: "that request can't be approved", obstacles })
  }

  :approved(carry_out(designer, edit tx, request, swap))
}

// ## A package

data RequestObstacle is Json { request_id: Int, obstacle: format.Flat<Explained> }

// A quota may be unmet between two of its swaps. Nobody sees that, since they're one transaction,
// and the database checks its rules at the commit.
fn approve_package(
  designer: Designer,
  edit tx: Tx,
  id: Int,
  _: NoBody,
) -> Outcome<ShownPackage, RequestObstacle> {
  // Only a pending package with no obstacle is carried out. Its requests go in turn, each with a
  // swap that's safe for it.
  claim before carry_out(_, _, request, swap) {
    last packages.find(_, _, id) returned package
      and package.status == :pending
      and last packages.gather_facts(_, _, id) returned facts
      and facts.is_clear()
      and carry_out.calls.size < facts.parts.size
      and identical(request, facts.parts[carry_out.calls.size].request)
      and facts.is_safe(facts.parts[carry_out.calls.size], swap)
  }

  // It's blocked only if it has an obstacle. Otherwise all of its requests are carried out.
  claim if succeeds {
    any packages.gather_facts(_, _, gathered_id) returned facts {
      gathered_id == id
        and (result is :approved(_)) == facts.is_clear()
        and carry_out.calls.size == if result is :approved(_) { facts.parts.size } else { 0 }
    }
  }

  _ = packages.find_pending(designer.member, edit tx, id)
  facts = packages.gather_facts(designer.member, edit tx, id)
  allowed = facts.allow() else {
    obstacles = list_obstacles(facts)
    return :blocked(Refusal { error: "that package can't be approved", obstacles })
  }

  for at, part in facts.parts {
    invariant carry_out.calls.size == at

    _ = carry_out(designer, edit tx, part.request, allowed[at])
  }

  tx.must_change("""
    update {designer.packages()}
    set status = 'approved', decided_by = {designer.member.account_id}, decided_at = {facts.now}
    where id = {id}
    """)
  :approved(packages.show_package(designer.member, edit tx, id))
}

fn list_obstacles(facts: Facts) -> List<RequestObstacle> {
  facts.parts.flat_map(part => {
    requests.explain(facts.proposal(part)).map(obstacle => {
      RequestObstacle { request_id: part.request.id.value, obstacle: format.Flat(obstacle) }
    })
  })
}

// ## Replacing the plants

fn carry_out(designer: Designer, edit tx: Tx, request: Request, swap: Swap) -> Request {
  // The replacement gets one warranty, with the end that the rules gave it.
  claim before warranties.record(_, _, _, ends_on) { ends_on == swap.covered_through }
  claim if succeeds { warranties.record.calls.size == 1 }

  rows = designer.plantings()
  replaced = row.required(tx.execute_one<Planting>("""
    update {rows} set remaining = {swap.left_in_place} where id = {request.planting_id}
    returning *
    """))

  original_id = replaced.original_id else request.planting_id
  replacement_id = row.required(tx.execute_one<Id<Plantings>>("""
    insert into {rows}
      (bed_id, species_id, planted_on, quantity, remaining, replaced_id, original_id)
    values ({replaced.bed_id}, {request.species_id}, {swap.planted_on}, {swap.quantity},
      {swap.quantity}, {replaced.id}, {original_id})
    returning id
    """))
  warranties.record(designer, edit tx, replacement_id, swap.covered_through)

  tx.must_change("""
    update {designer.requests()}
    set status = 'approved', replacement_id = {replacement_id},
      decided_by = {designer.member.account_id}, decided_at = {swap.approved_at}
    where id = {request.id}
    """)
  requests.find(designer.member, edit tx, request.id.value)
}
