// What deleting an object would take with it, what it would spare, and what stands in its way.
import sql { Row }
import ./family { Family, Member }

// A step of one of a cascade's objects.
pub data CascadeStep is Row { id: Int, object_id: Int }

// An object that the operator wants to delete, and everything below it. An owner that another
// deletion has doomed keeps nothing alive, so it's left out of each member's `owner_ids`.
pub data Cascade { root_id: Int, family: Family, protected_ids: Set<Int>, steps: List<CascadeStep> }

// The root, and each object whose owners are all doomed. Protection marks don't count here, so that
// a preview can show all that blocks a deletion at once.
pub fn Cascade.doomed_ids(self) -> Set<Int> {
  claim every member in @family.members {
    result.has(member.id) == (member.id == @root_id or is_orphaned(member, result))
  }

  claim every id in result {
    any member in @family.members { member.id == id }
  }

  var doomed = Set<Int>()
  for at, member in @family.members {
    invariant every id in doomed {
      any done in @family.members[..at] { done.id == id }
    }

    has_lost_all = not member.owner_ids.is_empty() and member.owner_ids.all(id => doomed.has(id))
    if member.id == @root_id or has_lost_all { doomed.add(member.id) }
  }

  doomed
}

pub spec fn is_orphaned(member: Member, doomed: Set<Int>) -> Bool {
  member.owner_ids.size > 0 and every id in member.owner_ids { doomed.has(id) }
}

pub fn Cascade.step_ids(self, doomed: Set<Int>) -> Set<Int> {
  claim every id: Int {
    result.has(id) == any step in @steps { step.id == id and doomed.has(step.object_id) }
  }

  Set.of(@steps.filter(step => doomed.has(step.object_id)).map(step => step.id))
}

pub type Fate =
  | doomed
  // It would lose an owner, and these others would keep it.
  | spared(List<Int>)
  | untouched

pub fn fate(member: Member, doomed: Set<Int>) -> Fate {
  claim (result is :doomed) == doomed.has(member.id)
  claim (result is :spared(_))
    == (not doomed.has(member.id) and any id in member.owner_ids { doomed.has(id) })
  claim if result is :spared(keepers) {
    every id: Int {
      keepers.has(id) == (member.owner_ids.has(id) and not doomed.has(id))
    }
  }

  if doomed.has(member.id) { return :doomed }
  if not member.owner_ids.any(id => doomed.has(id)) { return :untouched }
  :spared(member.owner_ids.filter(id => not doomed.has(id)))
}

// Only the root can be doomed and still have a surviving owner.
pub type Obstacle = protected | surviving_owner

pub fn Cascade.obstacles(self, member: Member, doomed: Set<Int>) -> List<Obstacle> {
  claim result.has(:protected) == (doomed.has(member.id) and @protected_ids.has(member.id))
  claim result.has(:surviving_owner)
    == (doomed.has(member.id) and any id in member.owner_ids { not doomed.has(id) })

  var found = List<Obstacle>()
  if not doomed.has(member.id) { return found }
  if @protected_ids.has(member.id) { found.push(:protected) }
  if member.owner_ids.any(id => not doomed.has(id)) { found.push(:surviving_owner) }
  found
}

pub type Refusal = blocked | preview_changed

// The objects that a deletion may doom. Only `Cascade.approve` makes one.
pub type Approved { pub readonly root_id: Int, pub readonly ids: Set<Int> }

pub fn Cascade.approve(self, previewed_ids: Set<Int>, previewed_step_ids: Set<Int>) -> Approved {
  // It's refused just when a new preview would show a blocker, or other objects or steps.
  claim succeeds
    == (previewed_ids == @doomed_ids()
      and previewed_step_ids == @step_ids(@doomed_ids())
      and every member in @family.members { @obstacles(member, @doomed_ids()).is_empty() })
  claim if succeeds { result.root_id == @root_id and result.ids == previewed_ids }

  // The harm: nothing goes that's protected, that has a surviving owner, or that wasn't looked at.
  claim if succeeds {
    every id in result.ids {
      not @protected_ids.has(id) and any member in @family.members { member.id == id }
    }
  }

  claim if succeeds {
    every member in @family.members {
      if result.ids.has(member.id) {
        every id in member.owner_ids { result.ids.has(id) }
      }
    }
  }

  // Nor is a previewed step left out, or one waited for that wasn't previewed.
  claim if succeeds {
    every id: Int {
      previewed_step_ids.has(id)
        == any step in @steps { step.id == id and result.ids.has(step.object_id) }
    }
  }

  doomed = @doomed_ids()
  if @family.members.any(member => not @obstacles(member, doomed).is_empty()) {
    fail Refusal.blocked
  }

  if previewed_ids != doomed or previewed_step_ids != @step_ids(doomed) {
    fail Refusal.preview_changed
  }

  Approved { root_id: @root_id, ids: doomed }
}
