"""Writes large inventories straight into the database, since registering them takes minutes."""
from database import sql

# A kind, a namespace and a name for the object whose id is n. The longest are made of quotes,
# which JSON doubles.
SHORT_NAMES = "'App', '', n"
LONGEST_NAMES = """rpad('', 253, '"'), rpad('', 63, '"'), rpad(n::text, 253, '"')"""

FIRST_ADMIN_ID = 1


def unchecked(statements):
    """Writes rows that keep the rules, without the minutes that the triggers take to check them."""
    off, on = ("".join(f"alter table {table} {verb} trigger user;"
                       for table in ["object", "link", "step", "deletion"])
               for verb in ["disable", "enable"])
    sql(f"{off} {statements}; {on}")


def series(ids):
    """Returns a range of ids as a table."""
    return f"generate_series({ids[0]}, {ids[-1]})"


def objects(first_id, count, names=LONGEST_NAMES):
    """Adds live objects, and returns the range of their ids."""
    ids = range(first_id, first_id + count)
    unchecked(f"""
        insert into object (id, kind, namespace, name, is_protected)
        select n, {names}, false from {series(ids)} n
        """)
    return ids


def links(pairs):
    """Takes a query for the ids of each owner and its dependent."""
    unchecked(f"insert into link (owner_id, dependent_id) {pairs}")


def fan(ids):
    """Has the first object own all the rest."""
    links(f"select {ids[0]}, n from {series(ids[1:])} n")


def chain(ids):
    """Has each object own the next."""
    links(f"select n - 1, n from {series(ids[1:])} n")


def step_on_each(ids, name, agent):
    unchecked(f"""
        insert into step (object_id, name, agent_id)
        select n, '{name}', {agent.id} from {series(ids)} n
        """)


def many_steps_on_each(ids, count, agent):
    """Their names are as long as they can be."""
    unchecked(f"""
        insert into step (object_id, name, agent_id) select n, rpad(s::text, 253, '"'), {agent.id}
        from {series(ids)} n, generate_series(1, {count}) s
        """)


def running_deletion(ids):
    """Dooms these objects. The first is the root, and the deletion has the same id."""
    unchecked(f"""
        insert into deletion (id, root_id, object_count, confirmed_by)
        values ({ids[0]}, {ids[0]}, {len(ids)}, {FIRST_ADMIN_ID});
        update object set deletion_id = {ids[0]} where id between {ids[0]} and {ids[-1]}
        """)


def removed_objects(ids):
    """Adds objects that have each been removed by a deletion of their own."""
    unchecked(f"""
        with deletions as (
          insert into deletion (root_id, object_count, object_ids, confirmed_by)
          select n, 1, array[n], {FIRST_ADMIN_ID} from {series(ids)} n returning id, root_id)
        insert into object (id, kind, namespace, name, is_protected, deletion_id, removed_at)
        select n, {SHORT_NAMES}, false, id, now() from deletions as made (id, n)
        """)
