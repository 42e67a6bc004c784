#!/usr/bin/env python3
"""Adds all 50,000 houses to the largest plan, with the longest names, and has a new plan inherit them.
Then withdraws all but the first addition."""
import sys
from concurrent.futures import ThreadPoolExecutor

sys.dont_write_bytecode = True
from harness import Server, call
from largest import YEAR, outline, street


def name(index):
    return f"{index}".rjust(200, "x")


def draft(token, first_year, source):
    copy = {**outline(), "first_year": first_year, "stay_rules": []}
    return call("POST", f"/plans?streets_from={source}", copy, token)["id"]


def adopt(token, plan):
    review = call("GET", f"/plans/{plan}/review", token=token)
    assert review["is_ready"] and review["address_count"] == 250_000
    call("POST", f"/plans/{plan}/adopt", {"revision": review["revision"]}, token)


def try_district(token, street_count, address_count, range_count, batch):
    print(f"{street_count} streets, and additions of {batch}")
    first = call("POST", "/plans", outline(), token)["id"]

    def save(i):
        call("PUT", f"/plans/{first}/streets/{name(i)}", street(i, address_count, range_count), token)

    def add(i, refusal=None):
        neighbor = {"street": name(i % street_count), "number": address_count - 1}
        numbers = list(range(i * batch, (i + 1) * batch))
        return call("POST", "/additions", {"street": name("new"), "numbers": numbers, "neighbor": neighbor}, token, refusal)

    with ThreadPoolExecutor(8) as pool:
        list(pool.map(save, range(street_count)))
        adopt(token, first)
        additions = list(pool.map(add, range(50_000 // batch)))

    assert "50,000" in add(50_000 // batch, refusal=409)["message"]
    assert len(call("GET", "/additions?limit=100", token=token)["additions"]) == 100

    empty = call("POST", "/plans", outline(), token)["id"]
    dropped = call("GET", f"/plans/{empty}/review", token=token)["dropped"]
    assert sum(len(each["numbers"]) for each in dropped) == 300_000

    plan = draft(token, YEAR + 1, first)
    children = [{"grade": 0}, {"grade": -2}]
    households = [{"street": name("new"), "number": i, "children": children} for i in range(50_000)]
    call("PUT", "/samples/new", {"year": YEAR, "households": households}, token)
    year = call("GET", f"/samples/new/projection?plan={plan}&years=16", token=token)["years"][2]
    assert sum(school["pupils"] for school in year["schools"]) == 100_000
    adopt(token, plan)

    with ThreadPoolExecutor(8) as pool:
        list(pool.map(lambda each: call("POST", f"/additions/{each['id']}/withdraw", token=token), additions[1:]))

    year = call("GET", "/samples/new/projection?years=3", token=token)["years"][2]
    assert year["unplaced"] == 100_000 - 2 * batch
    assert "50,000" in add(1, refusal=409)["message"]


def check_forecast():
    family = {"street": name("new"), "number": 0, "year": YEAR, "children": [{"grade": -1}] * 12}
    children = call("POST", "/official/forecast", family)["children"]
    assert [year["school"] for year in children[0]["years"]] == ["s1"] * 13


# The arguments are those of largest.py, and then the size of each addition. slow/ gives others.
shape = [int(count) for count in sys.argv[1:]] or [250, 1_000, 5, 500]
with Server(f"houses{shape[0]}") as server:
    try_district(server.token, *shape)
    check_forecast()
    server.crash_and_restart()
    check_forecast()
