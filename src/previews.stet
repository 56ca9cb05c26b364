// Shows what deleting an object would do. A preview saves nothing, and reserves nothing.
import error
import format { Flat }
import json { Json }
import sql { Row }
import server/db { Tx }
import server/http
import server/row
import ./access { Caller, Operator }
import ./cascade { Cascade, CascadeStep, Obstacle }
import ./family { Family, Member }
import ./inputs { max_cascade_size }
import ./lifecycle
import ./objects { Object }
import ./ownership { Relative }
import ./routes
import ./steps { Step }

pub fn add_routes(edit router: http.Router<Caller>) {
  routes.query(edit router, "GET /objects/:id/preview", preview)
}

data Loaded is Row { id: Int, is_protected: Bool, owner_ids: List<Int> }

// A doomed object has no live owner, so all that's below a live root is live too.
pub fn load_cascade(edit tx: Tx, root_id: Int) -> Cascade {
  // It's made from the rows as they were read, and isn't changed afterward.
  claim before cascade_of(id, rows, _) {
    id == root_id and any load_rows(_, _) returned loaded { identical(rows, loaded) }
  }

  claim before cascade_of(_, _, cascade_steps) {
    any load_steps(_, _) returned loaded { identical(cascade_steps, loaded) }
  }

  claim if succeeds {
    any cascade_of(_, _, _) returned made { identical(result, made) }
  }

  lifecycle.check_is_live(edit tx, root_id)
  ids = ids_within_limit(edit tx, ownership.at_or_below(root_id)) else fail error.new(
    422,
    "there are over {max_cascade_size} objects, links and steps here, so unlink a part first",
    code: "cascade_too_large",
  )

  found = cascade_of(root_id, load_rows(edit tx, ids), load_steps(edit tx, ids))

  // The doomed objects above this cascade would wait for it, so one of its steps could remove all
  // of them at once. A doomed object gains no owners, so they can't grow later.
  if ids_within_limit(edit tx, ownership.doomed_above(found.doomed_ids().keys())) is none {
    fail error.new(
      422,
      "too many objects of other deletions would wait for this one, so let those finish first",
      code: "cascade_too_large",
    )
  }

  found
}

fn load_rows(edit tx: Tx, ids: [Int]) -> List<Loaded> {
  tx.all<Loaded>("""
    select id, is_protected, array(
      select owner_id from {access.links_to_live_owners()}
      where dependent_id = object.id order by owner_id) as owner_ids
    from {access.objects()} where id = any({ids}) order by id
    """)
}

fn load_steps(edit tx: Tx, ids: [Int]) -> List<CascadeStep> {
  tx.all<CascadeStep>(
    "select id, object_id from {access.steps()} where object_id = any({ids}) order by id"
  )
}

fn cascade_of(root_id: Int, rows: [Loaded], cascade_steps: [CascadeStep]) -> Cascade {
  // The decisions are given every row's owners and mark, and every step, and nothing else.
  claim result.root_id == root_id and result.steps == cascade_steps
  claim every loaded in rows {
    any member in result.family.members { is_same(member, loaded) }
  }

  claim every member in result.family.members {
    any loaded in rows { is_same(member, loaded) }
  }

  claim every id: Int {
    result.protected_ids.has(id) == any loaded in rows { loaded.id == id and loaded.is_protected }
  }

  Cascade {
    root_id,
    family: Family.of(rows.map(loaded => Member { id: loaded.id, owner_ids: loaded.owner_ids })),
    protected_ids: Set.of(rows.filter(loaded => loaded.is_protected).map(loaded => loaded.id)),
    steps: cascade_steps,
  }
}

spec fn is_same(member: Member, loaded: Loaded) -> Bool {
  member.id == loaded.id and member.owner_ids == loaded.owner_ids
}

// Returns none if they're too many, counting their links and steps.
fn ids_within_limit(edit tx: Tx, relatives: sql.Rows<Relative>) -> List<Int>? {
  ids = tx.all<Int>("select id from {relatives} limit {max_cascade_size + 1}")
  links_and_steps = row.required(tx.one<Int>("""
    select (select count(*) from {access.links()} where dependent_id = any({ids}) or owner_id = any({ids}))
      + (select count(*) from {access.steps()} where object_id = any({ids}))
    """))
  if ids.size + links_and_steps > max_cascade_size { none } else { ids }
}

data Doomed is Json { object: Flat<Object>, steps: List<Step> }
data Spared is Json { object: Flat<Object>, kept_by: List<Int> }
data Blocker is Json { object: Flat<Object>, reasons: List<Obstacle> }

// What `POST /deletions` takes, to carry a preview out.
pub data Confirmation is Json { root_id: Int, object_ids: Set<Int>, step_ids: Set<Int> }

// Each list is in an order in which its objects could be removed, from the bottom up.
data Preview is Json {
  doomed: List<Doomed> = [],
  spared: List<Spared> = [],
  blockers: List<Blocker> = [],
  confirmation: Confirmation,
}

fn preview(_: Operator, edit tx: Tx, id: Int) -> Preview {
  found = load_cascade(edit tx, id)
  doomed = found.doomed_ids()
  member_ids = found.family.members.map(member => member.id)
  rows = tx.all<Object>("select * from {access.objects()} where id = any({member_ids})")
  objects_by_id = Map.of(rows, object => (object.id.value, object))
  steps_by_id = steps.by_object(edit tx, doomed.keys())

  confirmation = Confirmation { root_id: id, object_ids: doomed, step_ids: found.step_ids(doomed) }
  var shown = Preview { confirmation }
  for member in reverse found.family.members {
    object = Flat(objects_by_id.get(member.id) else panic("both reads see one snapshot"))
    reasons = found.obstacles(member, doomed)
    if not reasons.is_empty() { shown.blockers.push(Blocker { object, reasons }) }

    match cascade.fate(member, doomed) {
      :doomed => shown.doomed.push(Doomed { object, steps: steps_by_id.get(member.id) else [] })
      :spared(kept_by) => shown.spared.push(Spared { object, kept_by })
      :untouched => {}
    }
  }

  shown
}
