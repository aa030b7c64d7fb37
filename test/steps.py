"""The calls that several of the scripts in this folder make."""
import itertools
import time

from client import call

LINES = 20
numbers = itertools.count()


def set_up():
    call("POST", "/plants", {"name": "Ghent"}, 201)
    for i in range(LINES):
        call("POST", "/lines", {"plant_id": 1, "name": f"Line {i}"}, 201)


def revision_of(owner):
    """What a save has to send, to say which list it replaces."""
    read = call("GET", owner + "/master")
    return {"revision": read["revision"], "stamp": read["stamp"]}


def save(owner, contents, expected=200):
    """`owner` is a draft's path, or "" for the master list."""
    return call("PUT", owner + "/master", {**revision_of(owner), **contents}, expected)


def draft_of(contents):
    draft = f"/drafts/{call('POST', '/drafts', {'name': f'D{next(numbers)}'}, 201)['id']}"
    save(draft, contents)
    return draft


def add_variants(count):
    bodies = [{"plant_id": 1, "name": f"V{next(numbers)}", "options": []} for _ in range(count)]
    return [call("POST", "/variants", body, 201)["id"] for body in bodies]


def remove_variants(ids):
    for each in ids:
        call("DELETE", f"/variants/{each}", expected=204)


def timed(method, path, body=None):
    began = time.monotonic()
    return call(method, path, body), time.monotonic() - began


def beside_lookups(pending, table):
    while not all(each.done() for each in pending):
        assert timed("GET", table)[1] < 2, "an impact held up a lookup"
        time.sleep(0.1)
    return [each.result() for each in pending]
