#!/usr/bin/env python3
"""Sends renamings to two copies of the server at once, with new departments and with closings.

The replies about departments, and the names that are then listed, have to be what a model gives for
some order of them. A closed week's statement has to stay as it was first seen.
"""
import itertools
import random
import sys
from concurrent.futures import ThreadPoolExecutor
from datetime import date, timedelta

sys.dont_write_bytecode = True
import employer
from service import holding, running, sql

rng = random.Random(1)


def played(names, requests):
    """Returns the replies, and the names in the list's order. A request with no id adds a department."""
    names, replies = dict(names), {}
    for n, (department, name) in requests:
        others = [theirs.strip().lower() for other, theirs in names.items() if other != department]
        if name.strip().lower() in others:
            replies[n] = "name_taken"
        else:
            names[department or max(names) + 1] = name.strip()
            replies[n] = 200 if department else 201
    return replies, list(names.values())


def send(server, request):
    department, name = request
    method, path = ("PATCH", f"/departments/{department}") if department else ("POST", "/departments")
    status, reply = server.send(method, path, {"name": name})
    return reply["code"] if status == 409 else status


def listed(server):
    return {each["id"]: each["name"] for each in server.call("GET", "/departments")["items"]}


def add_twins(name):
    """Leaves three departments as the migration would have, had an older database had them."""
    sql(f"insert into department (name, is_old_twin) values ('{name}', false), ('{name} ', true), (' {name}', true)")


def race_departments(server, other, pool):
    seen = set()
    for turn in range(40):
        words = [f"{word} {turn}" for word in ("Kitchen", "Grill", "Bar", "Patio", "Spa")]
        add_twins(words[0])
        twins = list(listed(server))[-3:]
        for _ in range(4):
            before = listed(server)
            spellings = [rng.choice([word, word.upper(), f" {word.lower()} "]) for word in rng.sample(words, 2) * 2]
            requests = list(zip(rng.sample([*twins, None], 3), spellings))
            allowed = [played(before, order) for order in itertools.permutations(enumerate(requests))]
            replies = dict(enumerate(pool.map(send, [server, other, server], requests)))
            names = list(listed(server).values())
            assert (replies, names) in allowed, (requests, replies, names[-8:])
            seen |= set(replies.values())

        # Whatever the model says, a name can be added just when it isn't listed.
        taken = {name.strip().lower() for name in listed(server).values()}
        for word in words:
            assert send(other, (None, word)) == ("name_taken" if word.lower() in taken else 201), word

    assert seen == {200, 201, "name_taken"}, seen


def race_closings(server, other, pool):
    employer.set_policy(server)
    server.call("PUT", "/departments/1/supervisors/1")
    ann, token = server.hire("Ann 0")
    server.call("PUT", f"/accounts/{ann}/rates/2025-01-06", {"hourly_rate": 20})

    def close(week):
        server.call("POST", "/closed-weeks", {"week": week})
        return server.call("GET", f"/reports/pay?week={week}")

    first_seen = {}
    for n in range(40):
        week = str(date(2025, 1, 6) + timedelta(weeks=n))
        shift = {"department_id": 1, "starts_at": f"{week}T08:00:00Z", "ends_at": f"{week}T16:00:00Z"}
        server.call("POST", f"/shifts/{server.call('POST', '/shifts', shift, token)['id']}/approve")
        closing = pool.submit(close, week)
        renamings = [
            pool.submit(other.call, "PATCH", path, {"name": f"{word} {n + 1}"})
            for path, word in ((f"/accounts/{ann}", "Ann"), ("/departments/1", "Bakery"))
        ]
        first_seen[week], *_ = [each.result() for each in (closing, *renamings)]
        [statement] = first_seen[week]["statements"]
        assert statement["name"] in (f"Ann {n}", f"Ann {n + 1}") and statement["total_due"] == 160, statement

    for week, report in first_seen.items():
        assert other.call("GET", f"/reports/pay?week={week}") == report, week
    cost = other.call("GET", "/reports/labor-cost?from=2025-01-06&to=2025-12-28")["departments"][0]
    assert (cost["name"], cost["overall"]["total"]) == ("Bakery 40", 40 * 160), cost


def rename_while_costs_are_recorded(server):
    """A closing's costs refer to their departments, which locks those rows' keys. The name mustn't be one.

    busy_closing.py renames a department at each earlier point of a real closing.
    """
    with holding("insert into recorded_cost values ('2025-01-06', 2, '{}')"):
        server.call("PATCH", "/departments/2", {"name": "Cellar"})


with running(0) as server, running(1) as other, ThreadPoolExecutor(3) as pool:
    race_departments(server, other, pool)
    race_closings(server, other, pool)
    rename_while_costs_are_recorded(server)
