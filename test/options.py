#!/usr/bin/env python3
"""Changes a variant's options under the largest lists, through the built program."""
import time
from concurrent.futures import ThreadPoolExecutor

from client import MOST, call, running_server
from lists import jumpers, mesh
from steps import add_variants, numbers, save

OPTIONS = "/variants/1/options"


def add_lines(count):
    for _ in range(count):
        call("POST", "/lines", {"plant_id": 1, "name": f"L{next(numbers)}"}, 201)


def test_a_long_trial_that_is_overtaken():
    """It takes longer than a transaction may be idle, and a new line means that it's made again."""
    save("", {**mesh(MOST, 1), "options": ["a"]})
    add_lines(39)
    with ThreadPoolExecutor() as pool:
        pending = pool.submit(call, "PUT", OPTIONS, {"was": [], "options": ["a"]}, 204)
        time.sleep(0.5)
        add_lines(1)
        pending.result()


def test_fullest_list():
    """Its conditions count as 20,900 wires, so 94 tables can be tried."""
    save("", jumpers([f"W{i}" for i in range(209)], 1))
    add_lines(94 - 40)
    call("PUT", OPTIONS, {"was": ["a"], "options": []}, 204)
    add_lines(1)
    assert call("PUT", OPTIONS, {"was": [], "options": ["a"]}, 422)["code"] == "too_much_to_check"
    assert call("GET", "/variants")["items"][0]["options"] == []


with running_server():
    call("POST", "/plants", {"name": "Ghent"}, 201)
    add_variants(1)
    test_a_long_trial_that_is_overtaken()
    test_fullest_list()
