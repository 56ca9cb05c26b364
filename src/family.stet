// Some objects and the links among them, in an order that lets one pass settle a cascade.
import graph

// An owner needn't be a member of the family.
pub data Member { id: Int, owner_ids: List<Int> }

pub type Family { pub readonly members: List<Member> }
  claim is_owners_first(@members)

// Each object is there once, after all of its owners that are there.
pub spec fn is_owners_first(members: [Member]) -> Bool {
  every late in 0..members.size {
    (every early in 0..late { members[early].id != members[late].id })
      and (every early in 0..=late { not members[early].owner_ids.has(members[late].id) })
  }
}

// The members may be in any order. Each has to be there once, and their links can't form a cycle.
pub fn Family.of(members: [Member]) -> Family {
  // No member is lost, changed or made up.
  claim every member in members { result.members.has(member) }
  claim every member in result.members { members.has(member) }

  var positions = Map<Int, Int>()
  for at, member in members { positions[member.id] = at }

  owners = graph.Graph.of(members, (edges, member) => {
    edges.add_all(member.owner_ids.filter_map(id => positions.get(id)))
  })

  order = owners.reverse_toposort() catch _ { panic("a link that closes a cycle is refused") }
  Family.in_order(order.map(at => members[at])) else panic("each object is loaded once")
}

fn Family.in_order(take members: List<Member>) -> Family? {
  claim if result is some(family) { identical(family.members, old members) }

  var mentioned = Set<Int>()
  for at, member in members {
    invariant every early in members[..at] {
      mentioned.has(early.id) and every id in early.owner_ids { mentioned.has(id) }
    }

    mentioned.extend(member.owner_ids)
    if mentioned.has(member.id) { return none }
    mentioned.add(member.id)
  }

  Family { members }
}
