#!/usr/bin/env python3
"""Runs large drafts and impacts through the built program."""
from concurrent.futures import ThreadPoolExecutor

from client import MOST, MOST_BYTES, call, encode, running_server, send
from lists import jumpers, mesh
from steps import LINES, add_variants, beside_lookups, draft_of, remove_variants, save, set_up, timed


def test_200_tables_of_1200_wires():
    save("", mesh(1200, 1))
    variants = add_variants(200 // LINES)
    table = f"/variants/{variants[0]}/lines/1/splices"
    draft = draft_of(mesh(1200, 2))

    with ThreadPoolExecutor() as pool:
        [(impact, seconds)] = beside_lookups([pool.submit(timed, "GET", draft + "/impact")], table)
        assert seconds < 10 and impact["tables"] == 200
        assert [(item["removed"], item["added"]) for item in impact["items"]] == [(2400, 2400)] * 200

        # That's more than an account may run at once.
        several = [pool.submit(call, "GET", draft + "/impact") for _ in range(4)]
        assert beside_lookups(several, table) == [impact] * 4
        beside_lookups([pool.submit(call, "POST", draft + "/release", {"seal": impact["seal"]})], table)

    assert call("GET", table)["items"][0]["length_mm"] == 2
    remove_variants(variants)


def test_too_much_to_check():
    """10,000 wires and 5,000 splices count as 10,500 wires, so 190 tables can be tried."""
    draft = draft_of(mesh(MOST, 3))
    seal = call("GET", draft + "/impact")["seal"]
    variants = add_variants(200 // LINES)
    assert call("GET", draft + "/impact", expected=422)["code"] == "too_much_to_check"
    assert call("POST", draft + "/release", {"seal": seal}, 409)["code"] == "stale_impact"

    changes = call("GET", f"{draft}/variants/{variants[0]}/lines/1/changes")
    assert (len(changes["removed"]), len(changes["added"])) == (2400, 2 * MOST)
    remove_variants(variants)


def test_fullest_lists():
    names = [f"W{i}" for i in range(209)]
    assert MOST_BYTES - 40_000 < len(encode(jumpers(names, 1))) < MOST_BYTES
    save("", jumpers(names, 1))
    [variant] = add_variants(1)
    draft = draft_of(jumpers(names, 2))
    save(draft, jumpers(names + ["More"], 2), expected=413)
    assert send("PUT", draft + "/master", send("GET", draft + "/master")[1])[0] == 200

    assert len(call("GET", f"{draft}/variants/{variant}/lines/1/changes")["added"]) == len(names)
    call("POST", draft + "/release", {"seal": call("GET", draft + "/impact")["seal"]})
    assert call("GET", "/master")["wires"] == jumpers(names, 2)["wires"]

    # The first draft renames wires that the master list has lost, and the second only adds its own.
    renaming = draft_of(jumpers([f"A{i}" for i in range(209)], 1))
    save("", jumpers([], 1))
    draft = draft_of(jumpers([f"A{i}" for i in range(209)], 1))
    save("", jumpers([f"B{i}" for i in range(209)], 1))
    assert call("GET", renaming + "/impact", expected=409)["code"] == "edit_conflict"

    # Each of these two lists fits, and together they don't.
    assert call("GET", draft + "/impact", expected=413)["code"] == "too_large"
    remove_variants([variant])


with running_server():
    set_up()
    test_200_tables_of_1200_wires()
    test_too_much_to_check()
    test_fullest_lists()
