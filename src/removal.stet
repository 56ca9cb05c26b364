// Which doomed objects can be removed now.
import ./family { Family }

// All of the members are doomed. One is held if it has an unfinished step, or if it has a doomed
// dependent that isn't a member.
pub fn removable_ids(doomed: Family, held_ids: Set<Int>) -> Set<Int> {
  claim every owner in doomed.members {
    result.has(owner.id)
      == (not held_ids.has(owner.id) and every member in doomed.members {
        if member.owner_ids.has(owner.id) { result.has(member.id) }
      })
  }

  claim every id in result {
    any member in doomed.members { member.id == id }
  }

  // The harm: an object that stays never finds that its owner has gone.
  claim every member in doomed.members {
    if not result.has(member.id) {
      every id in member.owner_ids { not result.has(id) }
    }
  }

  var removable = Set<Int>(), waiting = Set<Int>()
  for at, member in reverse doomed.members {
    invariant every id in removable {
      any done in doomed.members[at..] { done.id == id }
    }

    invariant every id: Int {
      waiting.has(id) == any done in doomed.members[at..] {
        not removable.has(done.id) and done.owner_ids.has(id)
      }
    }

    invariant every done in doomed.members[at..] {
      removable.has(done.id) == (not held_ids.has(done.id) and not waiting.has(done.id))
    }

    if held_ids.has(member.id) or waiting.has(member.id) {
      waiting.extend(member.owner_ids)
    } else {
      removable.add(member.id)
    }
  }

  removable
}
