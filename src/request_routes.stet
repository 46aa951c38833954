// The routes for requests, apart from approval (approvals.stet). They're kept out of requests.stet
// since showing a package's request takes packages.stet, which is built on that file.
import format
import json { Json }
import server/db { Page, Tx }
import server/http { Created }
import server/owned
import server/verbs { Verbs }
import ./access { Contractor, Designer, Identity, Member, Requests }
import ./bodies { NoBody }
import ./decisions { Filter, Rejection }
import ./packages
import ./requests { Explained, NewRequest, Request }

pub fn add_routes(edit router: http.Router<Identity>) {
  router.query("GET /projects/:project/requests", list_requests)
  router.change("POST /projects/:project/requests", add_request)
  router.query("GET /projects/:project/requests/:id", show_request)
  router.change("POST /projects/:project/requests/:id/reject", reject)
  router.change("POST /projects/:project/requests/:id/withdraw", withdraw)
}

// Only a pending request has obstacles. They aren't stored, since other decisions change them.
data Reviewed is Json { request: format.Flat<Request>, obstacles: List<Explained>? }

fn review(member: Member, edit tx: Tx, request: Request) -> Reviewed {
  obstacles = if request.status != :pending {
    none
  } else if request.package_id is some(package_id) {
    requests.explain(packages.gather_facts(member, edit tx, package_id).proposal_for(request))
  } else {
    requests.explain(request.proposal(member, edit tx))
  }

  Reviewed { request: format.Flat(request), obstacles }
}

fn list_requests(
  member: Member,
  edit tx: Tx,
  filter: Filter,
  paging: owned.Wanted<100>,
) -> Page<Request> {
  tx.page<Request>(filter.apply(member.requests()), "id", paging.page())
}

fn show_request(member: Member, edit tx: Tx, id: Int) -> Reviewed {
  review(member, edit tx, requests.find(member, edit tx, id))
}

fn add_request(contractor: Contractor, edit tx: Tx, new: NewRequest) -> Created<Reviewed> {
  request = requests.save(contractor, edit tx, new, package_id: none)
  Created(review(contractor.member, edit tx, request))
}

fn reject(designer: Designer, edit tx: Tx, id: Int, sent: Rejection) -> Request {
  _ = requests.find_pending(designer.member, edit tx, id)
  decisions.rejection(designer, sent).save<Requests>(edit tx, designer.requests(), "id = {id}")
  requests.find(designer.member, edit tx, id)
}

fn withdraw(contractor: Contractor, edit tx: Tx, id: Int, _: NoBody) -> Request {
  request = requests.find(contractor.member, edit tx, id)

  // `in_package` sends the caller to the package, and only the author can withdraw that. So another
  // contractor gets what they would for a lone request: `already_decided`, or else 404 from the
  // update, which only reaches their own.
  is_author = request.requested_by == contractor.member.account_id
  if is_author { request.check_is_lone() }
  decisions.check_is_pending("request", request.status)
  decisions.withdrawal(contractor).save<Requests>(edit tx, contractor.own_requests(), "id = {id}")
  requests.find(contractor.member, edit tx, id)
}
