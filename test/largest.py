#!/usr/bin/env python3
"""Sends the built server the largest plans and sample that its quotas allow, and then kills it."""
import sys
from concurrent.futures import ThreadPoolExecutor

sys.dont_write_bytecode = True
from harness import Server, call

# It's far enough ahead that the plans never start in the past.
YEAR = 2150


def grades(first, last):
    return {"first": first, "last": last}


def outline():
    schools = [
        {"id": f"s{i}", "name": f"School {i}", "grades": grades(0, 12), "capacity": 500}
        for i in range(500)
    ]
    rules = [
        {"school": f"s{i % 500}", "grades": grades(0, 12), "start_year": YEAR + 1 + i // 500}
        for i in range(1000)
    ]
    return {"title": "Largest", "first_year": YEAR, "schools": schools, "stay_rules": rules, "sibling_rules": rules}


def street(index, address_count, range_count):
    """Every range covers every address, and the last one moves the street to another school."""
    ranges = [
        {
            "from": 0,
            "to": 999_999,
            "side": "both",
            "grades": grades(0, 12) if at >= range_count - 2 else grades(0, 0),
            "start_year": YEAR + 2 - range_count + at,
            "school": f"s{(index + (at == range_count - 1)) % 500}",
            "explanation": "x" * 500,
        }
        for at in range(range_count)
    ]
    return {"numbers": list(range(address_count)), "ranges": ranges}


def try_district(token, street_count, address_count, range_count):
    print(f"{street_count} streets, with {address_count} addresses and {range_count} ranges each")
    first = call("POST", "/plans", outline(), token)["id"]

    def save(i):
        call("PUT", f"/plans/{first}/streets/{i}", street(i, address_count, range_count), token)

    with ThreadPoolExecutor(8) as pool:
        list(pool.map(save, range(street_count)))

    plan = call("POST", f"/plans?streets_from={first}", outline(), token)["id"]
    call("DELETE", f"/plans/{first}", token=token)
    review = call("GET", f"/plans/{plan}/review", token=token)
    assert review["is_ready"] and review["address_count"] == 250_000
    for verb in ["propose", "adopt"]:
        misspelled = call("GET", f"/plans/{plan}/schools?street=4.2&number=3&year={YEAR}", token=token)
        assert misspelled["grades"][0]["school"] == "s42"
        call("POST", f"/plans/{plan}/{verb}", {"revision": review["revision"]}, token)

    households = [
        {"street": f"{i % street_count}", "number": i % address_count, "children": [{"grade": 0}, {"grade": -2}]}
        for i in range(50_000)
    ]
    call("PUT", "/samples/all", {"year": YEAR, "households": households}, token)
    assert len(call("GET", "/samples/all", token=token)["households"]) == 50_000
    year = call("GET", f"/samples/all/projection?plan={plan}&years=16", token=token)["years"][2]
    for count in ["staying", "siblings"]:
        assert sum(school[count] for school in year["schools"]) == 50_000

    again = call("POST", f"/plans?streets_from={plan}", outline(), token)["id"]
    assert call("GET", f"/plans/{again}/review", token=token)["unnamed_cancellations"] == [plan]
    saved = call("PUT", f"/plans/{again}", {**outline(), "cancels": [plan] * 20_000}, token)
    call("POST", f"/plans/{again}/adopt", {"revision": saved["revision"]}, token)
    assert call("GET", f"/plans/{plan}")["cancelled_by"] == again


def check_forecast():
    family = {"street": "7", "number": 3, "year": YEAR, "children": [{"grade": 0}] + [{"grade": -15}] * 11}
    children = call("POST", "/official/forecast", family)["children"]
    assert [year["school"] for year in children[0]["years"]] == ["s7"] * 13
    assert [year["school"] for year in children[11]["years"]] == ["s8"] * 13
    assert call("POST", "/official/forecast", {**family, "street": "’7"})["children"] == children


def main():
    # The arguments are the counts of streets, and of each one's addresses and ranges. slow/ gives others.
    shape = [int(count) for count in sys.argv[1:]] or [10_000, 25, 5]
    with Server(f"data{shape[0]}") as server:
        try_district(server.token, *shape)
        check_forecast()
        server.crash_and_restart()
        check_forecast()


if __name__ == "__main__":
    main()
