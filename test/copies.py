#!/usr/bin/env python3
"""Copies drafts of the largest lists through the built program."""
from client import MOST, MOST_BYTES, call, encode, running_server
from lists import jumpers, mesh
from steps import draft_of, numbers, save


def copy_of(draft):
    body = {"name": f"D{next(numbers)}", "from": int(draft.split("/")[-1])}
    return f"/drafts/{call('POST', '/drafts', body, 201)['id']}"


def roomiest(length_mm):
    """Each condition is one entry past a power of two, so it has the most room to spare in memory."""
    contents = jumpers([f"W{i}" for i in range(255)], length_mm)
    for wire in contents["wires"]:
        del wire["when"]["none_of"][8193:]
    assert MOST_BYTES - 40_000 < len(encode(contents)) < MOST_BYTES
    return contents


def check_copies(with_length):
    """The draft is copied while it's up to date, and again once it's behind."""
    save("", with_length(1))
    draft = draft_of(with_length(2))
    wires = call("GET", draft + "/master")["wires"]
    assert call("GET", copy_of(draft) + "/master")["wires"] == wires

    save("", with_length(3))
    behind = copy_of(draft)
    assert call("GET", behind + "/master")["wires"] == wires
    assert call("GET", behind + "/impact", expected=409)["code"] == "edit_conflict"


with running_server():
    check_copies(lambda length_mm: mesh(MOST, length_mm))
    check_copies(roomiest)
