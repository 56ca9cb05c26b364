"""Reads and writes the server's database directly."""
import os
import subprocess
import time


def psql():
    return ["psql", "-qAt", "-v", "ON_ERROR_STOP=1", os.environ["DATABASE_URL"]]


def sql(statements):
    """Returns what they print."""
    return subprocess.check_output([*psql(), "-c", statements], text=True).strip()


def saved_rows(account_id, *columns):
    """Returns all that's saved, apart from these columns of one account."""
    accounts = f"""(
        select to_jsonb(account)
          - case id when {account_id} then array{list(columns)} else '{{}}' end
        from account)"""
    tables = [accounts, "object", "link", "step", "step_event", "deletion"]
    return [sql(f"select saved::text from {table} saved order by 1") for table in tables]


def rows_read():
    """A connection only has to report its reads as it closes, so the server has to be stopped."""
    deadline = time.monotonic() + 20
    while sql("""
        select count(*) from pg_stat_activity where datname = current_database()
          and backend_type = 'client backend' and pid <> pg_backend_pid()
        """) != "0":
        assert time.monotonic() < deadline, "the server's connections didn't close"
        time.sleep(0.1)

    return int(sql("""
        select (select sum(seq_tup_read) from pg_stat_user_tables)
          + (select sum(idx_tup_read) from pg_stat_user_indexes)
        """))


def stop_autovacuum():
    """Keeps the inventory's statistics as they are, until the server or the script takes more."""
    for table in ["object", "link", "step"]:
        sql(f"alter table {table} set (autovacuum_enabled = false)")
