fn member(id: Int, owner_ids: [Int]) -> Member { Member { id, owner_ids: copy owner_ids } }

test "owners come first, whatever their ids, and no member is lost or changed" {
  (pod, replicas, app) = (member(1, [2, 3]), member(2, [3, 99]), member(3, []))
  expect Family.of([pod, app, replicas]).members == [app, replicas, pod]
  expect Family.of([]).members.is_empty()
}

test "an order that a pass can't rely on is refused" {
  expect Family.in_order([member(1, [2]), member(2, [])]) is none
  expect Family.in_order([member(1, []), member(1, [])]) is none
  expect Family.in_order([member(1, [1])]) is none
}
