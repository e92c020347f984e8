"""Measures what requests take, for the scripts beside this file. Unlike a time, these don't depend on the machine."""
import contextlib
import os
import socket
import threading
from collections import namedtuple
from urllib.parse import urlsplit

from service import running, sql

# A connection's counts are only sure to be in once it has closed.
AWAIT_CLOSE = """
    do $$ begin
      while exists (
        select from pg_stat_activity
        where datname = current_database() and usename = current_user and pid <> pg_backend_pid())
      loop perform pg_sleep(0.005), pg_stat_clear_snapshot(); end loop;
    end $$
"""
ROWS_READ = """
    select sum(seq_tup_read + (select sum(idx_tup_read) from pg_stat_user_indexes where relid = tables.relid))
    from pg_stat_user_tables tables
    where relname in ('shift', 'shift_change', 'recorded_pay', 'recorded_name', 'recorded_cost')
"""

# The shifts and records that Postgres goes through stand for its time. The bytes that it sends stand
# for the server's time and memory.
Effort = namedtuple("Effort", "rows_read bytes_sent")


def rows_read():
    """Waits until no server is running, and returns the total so far."""
    return int(sql(AWAIT_CLOSE, ROWS_READ))


def effort_of(requests):
    """Calls `requests` with a server of its own, which reaches Postgres through a relay."""
    url, sizes = urlsplit(os.environ["DATABASE_URL"]), []

    def copy(source, target, sizes):
        with contextlib.suppress(OSError):
            while data := source.recv(1 << 16):
                sizes.append(len(data))
                target.sendall(data)
            target.shutdown(socket.SHUT_WR)

    def relay(listener):
        with contextlib.suppress(OSError):
            while True:
                client, postgres = listener.accept()[0], socket.create_connection((url.hostname, url.port))
                for ends in (client, postgres, []), (postgres, client, sizes):
                    threading.Thread(target=copy, args=ends, daemon=True).start()

    before = rows_read()
    with socket.create_server(("127.0.0.1", 0)) as listener:
        threading.Thread(target=relay, args=[listener], daemon=True).start()
        address = f"{url.netloc.rpartition('@')[0]}@127.0.0.1:{listener.getsockname()[1]}"
        with running(DATABASE_URL=url._replace(netloc=address).geturl()) as server:
            sizes.clear()
            requests(server)
    return Effort(rows_read() - before, sum(sizes))
