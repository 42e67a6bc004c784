#!/usr/bin/env python3
"""Withdraws the largest addition, with the longest name, once it has joined all 500 plans. The last
lists all but one of its houses itself, so those have to be remembered."""
import sys

sys.dont_write_bytecode = True
from harness import Server, call
from largest import YEAR, grades, street

NAME = "x" * 200


def adopt(token, cancels, listed_count=0):
    schools = [{"id": id, "name": id, "grades": grades(0, 12), "capacity": 500} for id in ["s0", "s1"]]
    outline = {"title": "Again", "first_year": YEAR, "schools": schools, "cancels": cancels}
    plan = call("POST", "/plans", outline, token)["id"]
    call("PUT", f"/plans/{plan}/streets/Main", street(0, 1, 2), token)
    if listed_count:
        call("PUT", f"/plans/{plan}/streets/{NAME}", street(0, listed_count, 2), token)
    call("POST", f"/plans/{plan}/adopt", {"revision": 3 if listed_count else 2}, token)
    return plan


def try_district(token):
    plan = adopt(token, [])
    houses = {"street": NAME, "numbers": list(range(500)), "neighbor": {"street": "Main", "number": 0}}
    addition = call("POST", "/additions", houses, token)["id"]
    for _ in range(498):
        plan = adopt(token, [plan])
    plan = adopt(token, [plan], listed_count=499)

    lookup = f"/official/schools?street={NAME}&number=499&year={YEAR}"
    assert call("GET", lookup)["plan"] == plan
    family = {"street": NAME, "number": 0, "year": YEAR, "children": [{"grade": 0}] * 12}
    told = call("POST", "/official/forecast", family)
    call("POST", f"/additions/{addition}/withdraw", token=token)
    call("GET", lookup, refusal=404)
    assert call("POST", "/official/forecast", family) == told


with Server("plans") as server:
    try_district(server.token)
