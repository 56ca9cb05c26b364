// Loads a cascade from the database, unless it's over the size limits. A preview and its
// confirmation both begin with this, so they see and refuse the same things.
import error
import sql { Row }
import server/db { Tx }
import server/row
import ./access
import ./cascade { Cascade, CascadeStep }
import ./family { Family, Member }
import ./inputs { max_cascade_size }
import ./lifecycle
import ./ownership { Relative }

// An object at or below the root, with just its live owners.
data CascadeObject is Row { id: Int, is_protected: Bool, owner_ids: List<Int> }

// A doomed object has no live owner, so all that's below a live root is live too.
pub fn load(edit tx: Tx, root_id: Int) -> Cascade {
  // It's made from the rows as they were read, and isn't changed afterward.
  claim before cascade_of(id, objects, _) {
    id == root_id and any load_objects(_, _) returned loaded { identical(objects, loaded) }
  }

  claim before cascade_of(_, _, steps) {
    any load_steps(_, _) returned loaded { identical(steps, loaded) }
  }

  claim if succeeds {
    any cascade_of(_, _, _) returned made { identical(result, made) }
  }

  lifecycle.check_is_live(edit tx, root_id)
  ids = ids_within_limit(edit tx, ownership.at_or_below(root_id)) else fail error.new(
    422,
    "there are over {max_cascade_size} objects, links and steps here, so unlink a part first",
    code: "cascade_too_large",
  )

  found = cascade_of(root_id, load_objects(edit tx, ids), load_steps(edit tx, ids))

  // The doomed objects above this cascade would wait for it, so one of its steps could remove all
  // of them at once. A doomed object gains no owners, so they can't grow later.
  if ids_within_limit(edit tx, ownership.doomed_above(found.doomed_ids().keys())) is none {
    fail error.new(
      422,
      "too many objects of other deletions would wait for this one, so let those finish first",
      code: "cascade_too_large",
    )
  }

  found
}

fn load_objects(edit tx: Tx, ids: [Int]) -> List<CascadeObject> {
  tx.all<CascadeObject>("""
    select id, is_protected, array(
      select owner_id from {access.links_to_live_owners()}
      where dependent_id = object.id order by owner_id) as owner_ids
    from {access.objects()} where id = any({ids}) order by id
    """)
}

fn load_steps(edit tx: Tx, ids: [Int]) -> List<CascadeStep> {
  tx.all<CascadeStep>(
    "select id, object_id from {access.steps()} where object_id = any({ids}) order by id"
  )
}

fn cascade_of(root_id: Int, objects: [CascadeObject], steps: [CascadeStep]) -> Cascade {
  // The decisions are given every object's owners and mark, and every step, and nothing else.
  claim result.root_id == root_id and result.steps == steps
  claim every object in objects {
    any member in result.family.members { has_same_id_and_owners(member, object) }
  }

  claim every member in result.family.members {
    any object in objects { has_same_id_and_owners(member, object) }
  }

  claim every id: Int {
    result.protected_ids.has(id)
      == any object in objects { object.id == id and object.is_protected }
  }

  Cascade {
    root_id,
    family: Family.of(objects.map(object => Member { id: object.id, owner_ids: object.owner_ids })),
    protected_ids: Set.of(objects.filter(object => object.is_protected).map(object => object.id)),
    steps: steps,
  }
}

spec fn has_same_id_and_owners(member: Member, object: CascadeObject) -> Bool {
  member.id == object.id and member.owner_ids == object.owner_ids
}

// Returns none if they're too many, counting their links and steps.
fn ids_within_limit(edit tx: Tx, relatives: sql.Rows<Relative>) -> List<Int>? {
  ids = tx.all<Int>("select id from {relatives} limit {max_cascade_size + 1}")
  links_and_steps = row.required(tx.one<Int>("""
    select (select count(*) from {access.links()} where dependent_id = any({ids}) or owner_id = any({ids}))
      + (select count(*) from {access.steps()} where object_id = any({ids}))
    """))
  if ids.size + links_and_steps > max_cascade_size { none } else { ids }
}
