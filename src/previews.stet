// Shows what deleting an object would do. A preview saves nothing, and reserves nothing.
import error
import format { Flat }
import json { Json }
import sql { Row }
import server/db { Tx }
import server/http
import server/row
import server/verbs { Verbs }
import ./access { Caller, Operator }
import ./cascade { Cascade, Obstacle }
import ./family { Family, Member }
import ./inputs { max_cascade_size }
import ./lifecycle
import ./objects { Object }
import ./ownership
import ./steps { Step }

pub fn add_routes(edit router: http.Router<Caller>) {
  router.query("GET /objects/:id/preview", preview)
}

data Loaded is Row { id: Int, is_protected: Bool, owner_ids: List<Int> }

// A doomed object has no live owner, so all that's below a live root is live too.
pub fn load_cascade(edit tx: Tx, root_id: Int) -> Cascade {
  lifecycle.check_is_live(edit tx, root_id)
  ids = tx.all<Int>("select id from {ownership.at_or_below(root_id)} limit {max_cascade_size + 1}")
  check_size(edit tx, ids)

  rows = tx.all<Loaded>("""
    select id, is_protected, array(
      select owner_id from {access.links_to_live_owners()}
      where dependent_id = object.id order by owner_id) as owner_ids
    from {access.objects()} where id = any({ids}) order by id
    """)
  cascade_of(root_id, rows)
}

fn cascade_of(root_id: Int, rows: [Loaded]) -> Cascade {
  // The decisions are given every row's owners and mark, and nothing else.
  claim result.root_id == root_id
  claim every loaded in rows {
    any member in result.family.members { is_same(member, loaded) }
  }

  claim every member in result.family.members {
    any loaded in rows { is_same(member, loaded) }
  }

  claim every id: Int {
    result.protected_ids.has(id) == any loaded in rows { loaded.id == id and loaded.is_protected }
  }

  Cascade {
    root_id,
    family: Family.of(rows.map(loaded => Member { id: loaded.id, owner_ids: loaded.owner_ids })),
    protected_ids: Set.of(rows.filter(loaded => loaded.is_protected).map(loaded => loaded.id)),
  }
}

spec fn is_same(member: Member, loaded: Loaded) -> Bool {
  member.id == loaded.id and member.owner_ids == loaded.owner_ids
}

fn check_size(edit tx: Tx, ids: [Int]) {
  links_and_steps = row.required(tx.one<Int>("""
    select (select count(*) from {access.links()} where dependent_id = any({ids}))
      + (select count(*) from {access.steps()} where object_id = any({ids}))
    """))
  if ids.size + links_and_steps > max_cascade_size {
    fail error.new(
      422,
      "there are over {max_cascade_size} objects, links and steps here, so unlink a part first",
      code: "cascade_too_large",
    )
  }
}

data Doomed is Json { object: Flat<Object>, steps: List<Step> }
data Spared is Json { object: Flat<Object>, kept_by: List<Int> }
data Blocker is Json { object: Flat<Object>, reasons: List<Obstacle> }

// What `POST /deletions` takes, to carry a preview out.
pub data Confirmation is Json { root_id: Int, object_ids: Set<Int> }

// Each list is in an order in which its objects could be removed, from the bottom up.
data Preview is Json {
  doomed: List<Doomed> = [],
  spared: List<Spared> = [],
  blockers: List<Blocker> = [],
  confirmation: Confirmation,
}

fn preview(_: Operator, edit tx: Tx, id: Int) -> Preview {
  found = load_cascade(edit tx, id)
  doomed = found.doomed_ids()
  member_ids = found.family.members.map(member => member.id)
  rows = tx.all<Object>("select * from {access.objects()} where id = any({member_ids})")
  objects_by_id = Map.of(rows, object => (object.id.value, object))
  steps_by_id = steps.by_object(edit tx, doomed.keys())

  var shown = Preview { confirmation: Confirmation { root_id: id, object_ids: doomed } }
  for member in reverse found.family.members {
    object = Flat(objects_by_id.get(member.id) else panic("both reads see one snapshot"))
    reasons = found.obstacles(member, doomed)
    if not reasons.is_empty() { shown.blockers.push(Blocker { object, reasons }) }

    match cascade.fate(member, doomed) {
      :doomed => shown.doomed.push(Doomed { object, steps: steps_by_id.get(member.id) else [] })
      :spared(kept_by) => shown.spared.push(Spared { object, kept_by })
      :untouched => {}
    }
  }

  shown
}
