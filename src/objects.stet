// The routes by which operators keep the inventory.
import error
import format
import json { Json }
import sql { Row }
import server/db { Page, Tx }
import server/http { Created }
import server/row_ids { Id }
import ./access { Caller, Objects, Operator }
import ./database
import ./inputs { Kind, Name, Namespace, Paging }
import ./lifecycle { State }
import ./ownership
import ./routes
import ./steps { NewStep, Step }
import ./turns

pub fn add_routes(edit router: http.Router<Caller>) {
  routes.change(edit router, "POST /objects", register)
  routes.read(edit router, "GET /objects", list)
  routes.query(edit router, "GET /objects/:id", show)
  routes.change(edit router, "PUT /objects/:id/protection", protect)
  routes.change(edit router, "DELETE /objects/:id/protection", unprotect)
}

pub data Object is Json, Row {
  id: Id<Objects>,
  kind: Text,
  namespace: Text,
  name: Text,
  is_protected: Bool,
  state: State,
  deletion_id: Int?,
  removed_at: Moment?,
}

data Detail is Json { object: format.Flat<Object>, owner_ids: List<Int>, steps: List<Step> }

fn detail(edit tx: Tx, take object: Object) -> Detail {
  id = object.id.value
  Detail {
    object: format.Flat(object),
    owner_ids: ownership.owner_ids(edit tx, id),
    steps: steps.by_object(edit tx, [id]).get(id) else [],
  }
}

data NewObject is Json {
  kind: Kind,
  namespace: Namespace = "",
  name: Name,
  is_protected: Bool = false,
  owner_ids: Set<Int> = Set(),
  steps: List<NewStep> = [],
}

fn register(operator: Operator, edit tx: Tx, new: NewObject) -> Created<Detail> {
  turns.wait(edit tx, operator.caller.id)
  object = tx.execute_one<Object>("""
    insert into {access.objects()} (kind, namespace, name, is_protected)
    values ({new.kind}, {new.namespace}, {new.name}, {new.is_protected})
    on conflict do nothing returning *
    """)
    else fail error.conflict("an object of that kind has that name", code: "name_taken")

  // A new object owns nothing, so its links can't close a cycle.
  ownership.add_owners(edit tx, object.id.value, new.owner_ids)
  for step in new.steps { _ = steps.add(edit tx, object.id.value, step) }
  database.count_registration(edit tx)
  Created(detail(edit tx, object))
}

// An empty `namespace` is a filter too, for the objects that have none.
data Filter {
  kind: Kind? = none,
  namespace: Namespace? = none,
  name: Name? = none,
  owner_id: Int? = none,
}

Filter is http.Query { null_is_none = false }

fn list(_: Operator, filter: Filter, paging: Paging) -> Page<Object> {
  var rows = access.objects().read_only()
  if filter.kind is some(kind) { rows = rows.where("kind = {kind}") }
  if filter.namespace is some(namespace) { rows = rows.where("namespace = {namespace}") }
  if filter.name is some(name) { rows = rows.where("name = {name}") }
  if filter.owner_id is some(owner_id) {
    rows = rows.where(
      "id in (select link.dependent_id from {access.links()} where link.owner_id = {owner_id})"
    )
  }

  db.page<Object>(rows, "id", paging.page())
}

fn show(_: Operator, edit tx: Tx, id: Int) -> Detail {
  object = error.found(tx.find<Object>(access.objects(), id))
  detail(edit tx, object)
}

// Fails with 404 if there's no such object, or it has been removed.
pub fn check_exists(edit tx: Tx, id: Int) {
  _ = error.found(tx.one<Int>("select id from {access.objects()} where id = {id}"))
}

fn protect(operator: Operator, edit tx: Tx, id: Int) { set_protection(operator, edit tx, id, true) }

fn unprotect(operator: Operator, edit tx: Tx, id: Int) {
  set_protection(operator, edit tx, id, false)
}

fn set_protection(operator: Operator, edit tx: Tx, id: Int, is_protected: Bool) {
  turns.wait(edit tx, operator.caller.id)
  lifecycle.check_is_live(edit tx, id)
  tx.must_change("update {access.objects()} set is_protected = {is_protected} where id = {id}")
}
