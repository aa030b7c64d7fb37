#!/usr/bin/env python3
"""Tries and releases as much as an impact may check, which takes a few minutes.

To run it, copy it into test/ and run `stet test --scripts --only largest_impacts`.
"""
from concurrent.futures import ThreadPoolExecutor

from client import MOST, call, name, running_server
from lists import jumpers, mesh
from steps import LINES, add_variants, beside_lookups, draft_of, remove_variants, save, set_up, timed


def check_at_limit(before, after, variants):
    """That many variants are all tried and released, and one more is refused."""
    save("", before)
    draft = draft_of(after)
    added = add_variants(variants + 1)
    call("GET", draft + "/impact", expected=422)
    remove_variants(added[-1:])

    impact, seconds = timed("GET", draft + "/impact")
    assert impact["tables"] == len(impact["items"]) == variants * LINES and seconds < 60
    call("POST", draft + "/release", {"seal": impact["seal"]})
    remove_variants(added[:-1])


def check_most_options():
    """The variants have 2,000,000 options between them, with the longest names."""
    options = [name("O", i) for i in range(1250)]
    save("", {**mesh(6, 1), "options": options})
    draft = draft_of({**mesh(6, 2), "options": options})
    plant = call("POST", "/plants", {"name": "Graz"}, 201)["id"]
    call("POST", "/lines", {"plant_id": plant, "name": "South"}, 201)
    for i in range(1600):
        call("POST", "/variants", {"plant_id": plant, "name": f"V{i}", "options": options}, 201)

    impact = call("GET", draft + "/impact")
    assert len(impact["items"]) == 1600
    call("POST", draft + "/release", {"seal": impact["seal"]})
    call("POST", "/variants", {"plant_id": plant, "name": "More", "options": options[:1]}, 201)
    call("GET", draft_of(mesh(6, 3)) + "/impact", expected=422)


def check_options_at_limit():
    """One variant has all 190 tables of the largest list that can be tried."""
    options = call("GET", "/master")["options"]
    save("", {**mesh(MOST, 1), "options": options})
    plant = call("POST", "/plants", {"name": "Turin"}, 201)["id"]
    lines = [call("POST", "/lines", {"plant_id": plant, "name": f"L{i}"}, 201)["id"] for i in range(190)]
    variant = call("POST", "/variants", {"plant_id": plant, "name": "V", "options": []}, 201)["id"]

    path = f"/variants/{variant}/options"
    with ThreadPoolExecutor() as pool:
        pending = pool.submit(call, "PUT", path, {"was": [], "options": options}, 204)
        beside_lookups([pending], f"/variants/{variant}/lines/{lines[0]}/splices")

    call("POST", "/lines", {"plant_id": plant, "name": "More"}, 201)
    call("PUT", path, {"was": options, "options": []}, 422)


with running_server():
    set_up()
    check_at_limit(mesh(MOST, 1), mesh(MOST, 2), variants=9)
    check_at_limit(mesh(94, 1), mesh(94, 2), variants=1000)
    names = [f"W{i}" for i in range(209)]
    check_at_limit(jumpers(names, 1), jumpers(names, 2), variants=4)
    check_most_options()
    check_options_at_limit()
