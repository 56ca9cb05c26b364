// An object is live until a deletion dooms it, and doomed until it's removed. It never goes back.
import error
import json { Json }
import sql { Row }
import server/db { Tx }
import server/row
import ./access { Operator }
import ./cascade { Approved }
import ./database
import ./family { Family, Member }
import ./removal

pub type State = live | doomed | removed
pub State is Json
pub State is Row

// Every change to an object's mark, owners or steps begins with this, so that a deletion stays as
// it was confirmed.
pub fn check_is_live(edit tx: Tx, id: Int) {
  state = error.found(tx.one<State>("select state from {access.objects()} where id = {id}"))
  if state != :live {
    fail error.conflict("object {id} is being deleted", code: "doomed")
  }
}

// Starts a deletion, and returns its id. The database compares the objects that it dooms with the
// ids that it records.
pub fn doom(edit tx: Tx, operator: Operator, approved: Approved) -> Int {
  claim if succeeds { advance returned _ }

  database.refresh_statistics(edit tx)
  ids = approved.ids.keys().sorted()
  id = row.required(tx.execute_one<Int>("""
    insert into {access.deletions()} (root_id, object_count, object_ids, confirmed_by, confirmed_at)
    values ({approved.root_id}, {ids.size}, {ids}::bigint[], {operator.caller.id.account_id},
      statement_timestamp())
    returning id
    """))
  tx.must_change("update {access.objects()} set deletion_id = {id} where id = any({ids})")
  advance(edit tx, ids)
  id
}

data Candidate is Row { id: Int, owner_ids: List<Int>, is_held: Bool }

// Removes each of these doomed objects that has nothing left to wait for. A dependent that it waits
// for may belong to a later deletion, which took the last of its other owners.
pub fn advance(edit tx: Tx, ids: [Int]) {
  rows = tx.all<Candidate>("""
    select id, array(select owner_id from {access.links()} where dependent_id = object.id) as owner_ids,
      exists (select from {access.steps()} where object_id = object.id and confirmed_at is null)
      or exists (
        select from {access.links_to_doomed_dependents()}
        where owner_id = object.id and dependent_id not in (select unnest({ids}::bigint[])))
      as is_held
    from {access.objects()} where id = any({ids})
    """)
  removable = removable_among(rows)
  if removable.is_empty() { return }

  tx.execute("""
    delete from {access.links()} where owner_id = any({removable}) or dependent_id = any({removable})
    """)
  tx.must_change(
    "update {access.objects()} set removed_at = statement_timestamp() where id = any({removable})"
  )
}

fn removable_among(rows: [Candidate]) -> Set<Int> {
  claim every id in result {
    any each in rows { each.id == id }
  }

  // Nothing goes too soon: not while it's held, and not before a dependent.
  claim every each in rows {
    if each.is_held { not result.has(each.id) }
  }

  claim every each in rows {
    if not result.has(each.id) {
      every id in each.owner_ids { not result.has(id) }
    }
  }

  // Nothing stays without a reason.
  claim every owner in rows {
    result.has(owner.id) or any each in rows {
      (each.id == owner.id and each.is_held)
        or (each.owner_ids.has(owner.id) and not result.has(each.id))
    }
  }

  doomed = Family.of(rows.map(each => Member { id: each.id, owner_ids: each.owner_ids }))
  held_ids = Set.of(rows.filter(each => each.is_held).map(each => each.id))
  removal.removable_ids(doomed, held_ids)
}
