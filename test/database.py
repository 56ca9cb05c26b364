"""Reads and writes the server's database directly."""
import os
import subprocess
import time


def psql():
    return ["psql", "-qAt", "-v", "ON_ERROR_STOP=1", os.environ["DATABASE_URL"]]


def sql(statements):
    """Returns what they print."""
    return subprocess.check_output([*psql(), "-c", statements], text=True).strip()


def saved_rows(account_id, *columns):
    """Returns all that's saved, apart from these columns of one account."""
    accounts = f"""(
        select to_jsonb(account) - case id when {account_id} then array{list(columns)} else '{{}}' end
        from account)"""
    tables = [accounts, "object", "link", "step", "step_event", "deletion"]
    return [sql(f"select saved::text from {table} saved order by 1") for table in tables]


def rows_read():
    """A connection only has to report its reads as it closes, so the server has to be stopped."""
    deadline = time.monotonic() + 20
    while sql("""
        select count(*) from pg_stat_activity where datname = current_database()
          and backend_type = 'client backend' and pid <> pg_backend_pid()
        """) != "0":
        assert time.monotonic() < deadline, "the server's connections didn't close"
        time.sleep(0.1)

    return int(sql("""
        select (select sum(seq_tup_read) from pg_stat_user_tables)
          + (select sum(idx_tup_read) from pg_stat_user_indexes)
        """))


def seed(first_id, count, links, steps="select 0, '' where false"):
    """Adds `count` objects, and the links and steps that the queries give.

    The names are as long as they can be, and made of quotes, which JSON doubles. All of the
    objects are live, so they can't break a rule, and it's much quicker to leave those unchecked.
    """
    sql(f"""
        alter table object disable trigger user;
        alter table link disable trigger user;
        insert into object (id, kind, namespace, name, is_protected)
        select n, rpad('', 253, '"'), rpad('', 63, '"'),
          rpad(n::text, 253, '"'), false
        from generate_series({first_id}, {first_id + count - 1}) n;
        insert into link (owner_id, dependent_id) {links};
        insert into step (object_id, name, agent_id) select *, 2 from ({steps}) chosen;
        alter table object enable trigger user;
        alter table link enable trigger user
        """)
