import ./family { Member }

// 1 owns 2 and 3, which both own 4. 3 also owns 5.
fn removable_while(held_ids: [Int]) -> List<Int> {
  rows: List<(Int, List<Int>)> = [(1, []), (2, [1]), (3, [1]), (4, [2, 3]), (5, [3])]
  doomed = Family.of(rows.map(((id, owner_ids)) => Member { id, owner_ids }))
  removable_ids(doomed, Set.of(held_ids)).keys().sorted()
}

test "a held object keeps all that's above it, and nothing else" {
  expect removable_while([]) == [1, 2, 3, 4, 5]
  expect removable_while([1]) == [2, 3, 4, 5]
  expect removable_while([4]) == [5]
  expect removable_while([5]) == [2, 4]
  expect removable_while([4, 5]).is_empty()
}
