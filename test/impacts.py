#!/usr/bin/env python3
"""Runs large drafts and impacts through the built program."""
import itertools
import time
from concurrent.futures import ThreadPoolExecutor

from client import MOST, MOST_BYTES, call, encode, name, running_server, send

LINES = 20
numbers = itertools.count()


def save(owner, contents, expected=200):
    """`owner` is a draft's path, or "" for the master list."""
    read = call("GET", owner + "/master")
    edited = {"revision": read["revision"], "stamp": read["stamp"]}
    return call("PUT", owner + "/master", {**edited, **contents}, expected)


def draft_of(contents):
    draft = f"/drafts/{call('POST', '/drafts', {'name': f'D{next(numbers)}'}, 201)['id']}"
    save(draft, contents)
    return draft


def add_variants(count):
    bodies = [{"plant_id": 1, "name": f"V{next(numbers)}", "options": []} for _ in range(count)]
    return [call("POST", "/variants", body, 201)["id"] for body in bodies]


def remove_variants(ids):
    for each in ids:
        call("DELETE", f"/variants/{each}", expected=204)


def mesh(count, length_mm):
    """The slowest wires to compare: each has two rows, and the longest names and colour."""
    splices = count // 2
    wires = [
        {
            "name": name("W", i),
            "from": name("S", i % splices),
            "to": name("S", (i + 1 + i // splices) % splices),
            "colour": "😀" * 40,
            "gauge": 1,
            "length_mm": length_mm,
        }
        for i in range(count)
    ]
    points = [{"name": name("S", i), "x_mm": i, "y_mm": 0} for i in range(splices)]
    return {"options": [], "connectors": [], "splices": points, "wires": wires}


def timed(method, path, body=None):
    began = time.monotonic()
    return call(method, path, body), time.monotonic() - began


def beside_lookups(pending, table):
    while not all(each.done() for each in pending):
        assert timed("GET", table)[1] < 2, "an impact held up a lookup"
        time.sleep(0.1)
    return [each.result() for each in pending]


def test_200_tables_of_1200_wires():
    save("", mesh(1200, 1))
    variants = add_variants(200 // LINES)
    table = f"/variants/{variants[0]}/lines/1/splices"
    draft = draft_of(mesh(1200, 2))

    with ThreadPoolExecutor() as pool:
        [(impact, seconds)] = beside_lookups([pool.submit(timed, "GET", draft + "/impact")], table)
        assert seconds < 10 and impact["tables"] == 200
        assert [(item["removed"], item["added"]) for item in impact["items"]] == [(2400, 2400)] * 200

        # That's more than an account may run at once.
        several = [pool.submit(call, "GET", draft + "/impact") for _ in range(4)]
        assert beside_lookups(several, table) == [impact] * 4
        beside_lookups([pool.submit(call, "POST", draft + "/release", {"seal": impact["seal"]})], table)

    assert call("GET", table)["items"][0]["length_mm"] == 2
    remove_variants(variants)


def test_too_much_to_check():
    """10,000 wires and 5,000 splices count as 10,500 wires, so 190 tables can be tried."""
    draft = draft_of(mesh(MOST, 3))
    seal = call("GET", draft + "/impact")["seal"]
    variants = add_variants(200 // LINES)
    assert call("GET", draft + "/impact", expected=422)["code"] == "too_much_to_check"
    assert call("POST", draft + "/release", {"seal": seal}, 409)["code"] == "stale_impact"

    changes = call("GET", f"{draft}/variants/{variants[0]}/lines/1/changes")
    assert (len(changes["removed"]), len(changes["added"])) == (2400, 2 * MOST)
    remove_variants(variants)


def jumpers(names, length_mm):
    """Conditions that are full of the shortest names take the most memory once they're read."""
    plain = {"from": "X", "to": "X", "colour": "r", "gauge": 1, "length_mm": length_mm}
    return {
        "options": ["a"],
        "connectors": [{"name": "X", "x_mm": 0, "y_mm": 0}],
        "splices": [],
        "wires": [{"name": each, **plain, "when": {"none_of": ["a"] * MOST}} for each in names],
    }


def test_fullest_lists():
    names = [f"W{i}" for i in range(209)]
    assert MOST_BYTES - 40_000 < len(encode(jumpers(names, 1))) < MOST_BYTES
    save("", jumpers(names, 1))
    [variant] = add_variants(1)
    draft = draft_of(jumpers(names, 2))
    save(draft, jumpers(names + ["More"], 2), expected=413)
    assert send("PUT", draft + "/master", send("GET", draft + "/master")[1])[0] == 200

    assert len(call("GET", f"{draft}/variants/{variant}/lines/1/changes")["added"]) == len(names)
    call("POST", draft + "/release", {"seal": call("GET", draft + "/impact")["seal"]})
    assert call("GET", "/master")["wires"] == jumpers(names, 2)["wires"]

    # The first draft renames wires that the master list has lost, and the second only adds its own.
    renaming = draft_of(jumpers([f"A{i}" for i in range(209)], 1))
    save("", jumpers([], 1))
    draft = draft_of(jumpers([f"A{i}" for i in range(209)], 1))
    save("", jumpers([f"B{i}" for i in range(209)], 1))
    assert call("GET", renaming + "/impact", expected=409)["code"] == "edit_conflict"

    # Each of these two lists fits, and together they don't.
    assert call("GET", draft + "/impact", expected=413)["code"] == "too_large"
    remove_variants([variant])


def set_up():
    call("POST", "/plants", {"name": "Ghent"}, 201)
    for i in range(LINES):
        call("POST", "/lines", {"plant_id": 1, "name": f"Line {i}"}, 201)


if __name__ == "__main__":
    with running_server():
        set_up()
        test_200_tables_of_1200_wires()
        test_too_much_to_check()
        test_fullest_lists()
