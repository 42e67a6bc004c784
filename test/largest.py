#!/usr/bin/env python3
"""Sends the built server the largest plans and sample that its quotas allow, and then kills it."""
import http.client
import json
import os
import subprocess
import sys
import time
from concurrent.futures import ThreadPoolExecutor

# It's far enough ahead that the plans never start in the past.
YEAR = 2150


def start(log):
    settings = {**os.environ, "ADMIN_NAME": "root", "ADMIN_PASSWORD": "a long password"}
    server = subprocess.Popen([os.environ["PROGRAM"]], env=settings, stdout=subprocess.PIPE, stderr=log)
    assert server.stdout.readline(), "the server didn't start"
    return server


def call(method, path, body=None, token=None, refusal=None):
    connection = http.client.HTTPConnection("127.0.0.1", int(os.environ["PORT"]), timeout=120)
    headers = {"content-type": "application/json"}
    if token:
        headers["authorization"] = f"Bearer {token}"
    sent = None if body is None else json.dumps(body)
    began = time.monotonic()
    connection.request(method, path, sent, headers)
    reply = connection.getresponse()
    text = reply.read()
    took = time.monotonic() - began
    connection.close()
    if took > 0.1 and "/streets/" not in path:
        print(f"{took:.2f} s  {method} {path}", flush=True)
    is_expected = reply.status == refusal if refusal else reply.status < 300
    assert is_expected, f"{method} {path}: {reply.status} {text[:200]}"
    return json.loads(text) if text else None


def grades(first, last):
    return {"first": first, "last": last}


def outline():
    schools = [
        {"id": f"s{i}", "name": f"School {i}", "grades": grades(0, 12), "capacity": 500}
        for i in range(500)
    ]
    rules = [
        {"school": f"s{i % 500}", "grades": grades(0, 12), "start_year": YEAR + 1 + i // 500}
        for i in range(1000)
    ]
    return {"title": "Largest", "first_year": YEAR, "schools": schools, "stay_rules": rules, "sibling_rules": rules}


def street(index, address_count, range_count):
    """Every range covers every address, and the last one moves the street to another school."""
    ranges = [
        {
            "from": 0,
            "to": 999_999,
            "side": "both",
            "grades": grades(0, 12) if at >= range_count - 2 else grades(0, 0),
            "start_year": YEAR + 2 - range_count + at,
            "school": f"s{(index + (at == range_count - 1)) % 500}",
            "explanation": "x" * 500,
        }
        for at in range(range_count)
    ]
    return {"numbers": list(range(address_count)), "ranges": ranges}


def try_district(token, street_count, address_count, range_count):
    print(f"{street_count} streets, with {address_count} addresses and {range_count} ranges each")
    first = call("POST", "/plans", outline(), token)["id"]

    def save(i):
        call("PUT", f"/plans/{first}/streets/{i}", street(i, address_count, range_count), token)

    with ThreadPoolExecutor(8) as pool:
        list(pool.map(save, range(street_count)))

    plan = call("POST", f"/plans?streets_from={first}", outline(), token)["id"]
    call("DELETE", f"/plans/{first}", token=token)
    review = call("GET", f"/plans/{plan}/review", token=token)
    assert review["is_ready"] and review["address_count"] == 250_000
    for verb in ["propose", "adopt"]:
        misspelled = call("GET", f"/plans/{plan}/schools?street=4.2&number=3&year={YEAR}", token=token)
        assert misspelled["grades"][0]["school"] == "s42"
        call("POST", f"/plans/{plan}/{verb}", {"revision": review["revision"]}, token)

    households = [
        {"street": f"{i % street_count}", "number": i % address_count, "children": [{"grade": 0}, {"grade": -2}]}
        for i in range(50_000)
    ]
    call("PUT", "/samples/all", {"year": YEAR, "households": households}, token)
    assert len(call("GET", "/samples/all", token=token)["households"]) == 50_000
    year = call("GET", f"/samples/all/projection?plan={plan}&years=16", token=token)["years"][2]
    for count in ["staying", "siblings"]:
        assert sum(school[count] for school in year["schools"]) == 50_000

    again = call("POST", f"/plans?streets_from={plan}", outline(), token)["id"]
    assert call("GET", f"/plans/{again}/review", token=token)["unnamed_cancellations"] == [plan]
    saved = call("PUT", f"/plans/{again}", {**outline(), "cancels": [plan] * 20_000}, token)
    call("POST", f"/plans/{again}/adopt", {"revision": saved["revision"]}, token)
    assert call("GET", f"/plans/{plan}")["cancelled_by"] == again


def check_forecast():
    family = {"street": "7", "number": 3, "year": YEAR, "children": [{"grade": 0}] + [{"grade": -15}] * 11}
    children = call("POST", "/official/forecast", family)["children"]
    assert [year["school"] for year in children[0]["years"]] == ["s7"] * 13
    assert [year["school"] for year in children[11]["years"]] == ["s8"] * 13
    assert call("POST", "/official/forecast", {**family, "street": "’7"})["children"] == children


def main():
    # The arguments are the counts of streets, and of each one's addresses and ranges. slow/ gives others.
    shape = [int(count) for count in sys.argv[1:]] or [10_000, 25, 5]
    os.environ["DATA"] = f"data{shape[0]}"
    with open("server.log", "w") as log:
        server = start(log)
        try:
            login = call("POST", "/login", {"name": "root", "password": "a long password"})
            try_district(login["token"], *shape)
            check_forecast()

            server.kill()
            server.wait()
            server = start(log)
            check_forecast()
            server.terminate()
            assert server.wait(30) == 0, "the server didn't stop cleanly"
        finally:
            server.kill()


if __name__ == "__main__":
    main()
