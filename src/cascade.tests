// Each row is an object's id and its owners'.
fn cascade(root_id: Int, rows: List<(Int, List<Int>)>, protected_ids: [Int] = []) -> Cascade {
  family = Family.of(rows.map(((id, owner_ids)) => Member { id, owner_ids }))
  Cascade { root_id, family, protected_ids: Set.of(protected_ids), steps: [] }
}

fn Cascade.member(self, id: Int) -> Member {
  @family.members.first_where(member => member.id == id) else panic("the test names a member")
}

fn Cascade.fate_of(self, id: Int) -> Fate { fate(@member(id), @doomed_ids()) }

fn Cascade.obstacles_at(self, id: Int) -> List<Obstacle> { @obstacles(@member(id), @doomed_ids()) }

test "an object goes when all of its owners do, however long the way to each" {
  diamond = cascade(9, [(1, [9, 2]), (2, [3]), (3, [9]), (9, [])])
  expect diamond.doomed_ids() == Set.of([1, 2, 3, 9])
}

test "another owner keeps an object alive, and all that it owns" {
  shared = cascade(1, [(1, []), (2, [1, 99]), (3, [2]), (4, [1, 2])])
  expect shared.doomed_ids() == Set.of([1])
  expect shared.fate_of(2) == :spared([99]) and shared.fate_of(4) == :spared([2])
  expect shared.fate_of(3) == :untouched
}

test "a mark only blocks a cascade that would take its object" {
  marked = cascade(1, [(1, []), (2, [1]), (3, [2]), (4, [1, 99])], protected_ids: [2, 3, 4])
  expect marked.obstacles_at(2) == [:protected] and marked.obstacles_at(3) == [:protected]
  expect marked.obstacles_at(1).is_empty() and marked.obstacles_at(4).is_empty()
}

test "a root is blocked by its own owner and its own mark" {
  expect cascade(1, [(1, [99])], protected_ids: [1]).obstacles_at(1)
    == [:protected, :surviving_owner]
}

test "only the exact set is approved, and only if nothing blocks it" {
  shared = cascade(1, [(1, []), (2, [1]), (3, [1, 99])])
  expect shared.approve(Set.of([2, 1]), Set()).ids == Set.of([1, 2])
  expect shared.approve(Set.of([1]), Set()) fails :preview_changed
  expect shared.approve(Set.of([1, 3]), Set()) fails :preview_changed
  expect shared.approve(Set.of([1, 2, 3]), Set()) fails :preview_changed
  expect shared.approve(Set(), Set()) fails :preview_changed
  expect cascade(1, [(1, []), (2, [1])], protected_ids: [2])
    .approve(Set.of([1, 2]), Set()) fails :blocked
  expect cascade(1, [(1, [99])]).approve(Set.of([1]), Set()) fails :blocked
}

test "only the doomed objects' exact steps are approved, and a blocker comes first" {
  var shared = cascade(1, [(1, []), (2, [1]), (3, [1, 99])])
  shared.steps = [(7, 1), (8, 2), (9, 3)].map(((id, object_id)) => CascadeStep { id, object_id })
  doomed = Set.of([1, 2])
  expect shared.approve(doomed, Set.of([8, 7])).ids == doomed
  stale: List<List<Int>> = [[], [7], [7, 9], [7, 8, 9], [6, 7, 8]]
  for step_ids in stale {
    expect shared.approve(doomed, Set.of(step_ids)) fails :preview_changed
  }

  shared.protected_ids.add(2)
  expect shared.approve(doomed, Set()) fails :blocked
}
