#!/usr/bin/env python3
"""Runs the largest master lists that are allowed through the built program."""
import contextlib
import csv
import io
import json
import os
import socket
import time
import urllib.parse
from concurrent.futures import ThreadPoolExecutor

from client import MOST, MOST_BYTES, call, encode, name, running_server, send
from lists import jumpers, mesh
from steps import revision_of, save

TABLE = "/variants/1/lines/1/splices"


def wire(number, start, end, options=1):
    return {
        "name": name("W", number),
        "from": start,
        "to": end,
        "colour": "é" * 40,
        "gauge": 1000 if number == 1234 else 0.5,
        "length_mm": 1_000_000,
        "when": {"all_of": [name("O", i) for i in range(options)]},
    }


def fullest_around(wires):
    """A list of these wires, with as many options, connectors and splices as there can be."""
    def points(kind):
        return [{"name": name(kind, i), "x_mm": -i, "y_mm": i % 7} for i in range(MOST)]

    options = [name("O", i) for i in range(MOST)]
    return {"options": options, "connectors": points("X"), "splices": points("S"), "wires": wires}


def sheet_rows():
    return list(csv.reader(io.StringIO(call("GET", TABLE + ".csv"))))[7:]


def test_most_rows():
    """Each wire joins two splices, so it has two rows. The conditions nearly fill the body."""
    wires = [wire(i, each["from"], each["to"], options=6) for i, each in enumerate(mesh(MOST, 1)["wires"])]
    save("", fullest_around(wires + [wire(MOST, name("X", 0), name("X", 1))]), expected=400)
    save("", fullest_around(wires))
    assert len(call("GET", "/master")["wires"]) == MOST
    options = [name("O", i) for i in range(1400)]
    call("POST", "/variants", {"plant_id": 1, "name": "Full", "options": options}, 201)

    with ThreadPoolExecutor(8) as pool:
        for page in pool.map(lambda _: call("GET", TABLE), range(8)):
            assert page["count"] == 2 * MOST and len(page["items"]) == 500
    assert call("GET", TABLE + "?filter=" + urllib.parse.quote("gauge > 1"))["count"] == 2
    positions = [int(row[1]) for row in sheet_rows()]
    assert len(positions) == 2 * MOST and positions == sorted(positions)


def test_slowest_searches(paths):
    """One account floods each route that takes a search. Others are still served, on all of them."""
    account = call("POST", "/accounts", {"name": "Mal", "role": "line_staff", "plant_id": 1}, 201)
    token = call("POST", f"/accounts/{account['id']}/token", expected=201)["token"]
    search = " or ".join(f'wire like "%{"0" * 15}_X{i}"' for i in range(490))
    server = urllib.parse.urlsplit(os.environ["URL"])
    after_path = (
        f"?filter={urllib.parse.quote(search)} HTTP/1.1\r\n"
        f"Host: {server.netloc}\r\nAuthorization: Bearer {token}\r\n\r\n"
    )

    # Hanging up ends the searches, each of which would take half a minute.
    with contextlib.ExitStack() as connections:
        for path in paths * 20:
            connection = socket.create_connection((server.hostname, server.port))
            connections.enter_context(connection).sendall(f"GET {path}{after_path}".encode())
        time.sleep(3)
        for path in ["/lines"] + paths:
            began = time.monotonic()
            call("GET", path)
            assert time.monotonic() - began < 10, f"one account's searches held up {path}"


def test_longest_wire():
    """All of the wires but one merge. The cursor after that row still has to fit in a request."""
    stops = [name("X", 1)] + [name("S", i) for i in range(MOST - 2)] + [name("X", 2)]
    chain = [wire(i, stops[i], stops[i + 1]) for i in range(MOST - 1)]
    save("", fullest_around(chain + [wire(MOST, name("X", 0), name("X", 3))]))

    for sort in ["position", "wire"]:
        first = call("GET", f"{TABLE}?sort={sort}&limit=1")
        [row] = first["items"]
        assert row["length_mm"] == (MOST - 1) * 1_000_000 and row["gauge"] == 1000
        assert row["wire"] == "+".join(part["name"] for part in chain)
        [row] = call("GET", f"{TABLE}?sort={sort}&limit=1&after={first['next']}")["items"]
        assert row["wire"] == name("W", MOST)


def test_most_memory():
    """A body that's full of the shortest names takes the most memory once it's read."""
    contents = jumpers([f"W{i}" for i in range(MOST)], 1, entries=183)
    contents["options"] += [name("O", i) for i in range(1400)]
    save("", contents)
    assert call("GET", TABLE)["count"] == MOST
    assert len(call("GET", "/master")["wires"]) == MOST


def two_connectors(options, wires):
    """A save whose wires all run from X1 to X2. Each of `wires` has just the fields that differ."""
    plain = {"from": "X1", "to": "X2", "colour": "red", "gauge": 0.5, "length_mm": 100}
    return {
        **revision_of(""),
        "options": options,
        "connectors": [{"name": f"X{i}", "x_mm": 0, "y_mm": 0} for i in [1, 2]],
        "splices": [],
        "wires": [{"name": f"W{i + 1}", **plain, **fields} for i, fields in enumerate(wires)],
    }


def check_sends_back():
    """The stored list is accepted just as it's read, and then reads the same."""
    _, read = send("GET", "/master")
    status, saved = send("PUT", "/master", read)
    assert status == 200, f"a list that read back as {len(read)} bytes got {status}"
    assert call("GET", "/master") == {**json.loads(read), **json.loads(saved)}


def test_large_list_sends_back():
    options = [name("O", i) for i in range(16)]
    master = two_connectors(options, [{"when": {"any_of": options}}] * MOST)
    assert 7_850_000 < len(encode(master)) < 7_950_000
    call("PUT", "/master", master)
    check_sends_back()


def test_fullest_list_sends_back():
    """Finds the largest list that's accepted, to the byte, among those that grow when read back."""
    options = ["o" * size for size in range(1, 41)] + ["NULL"]
    growing = [
        {"colour": colour, "gauge": gauge, **when}
        for colour in ["\b\f\x7f", '<é&"\\/\u2028😀', ',"when":{}', " "]
        for gauge in [1, 0.5, 0.25]
        for when in [{}, {"when": {"all_of": ["NULL"]}}, {"when": {"only_lines": [1]}}]
    ] * 50

    def padded(extra):
        # An entry takes three bytes more than its name.
        whole, rest = divmod(extra, 43)
        entries = ["o" * 40] * (whole + 20) + ["o" * (1 + rest // 2), "o" * (1 + rest - rest // 2)]
        padding = [{"when": {"none_of": entries[i::20]}} for i in range(20)]
        return two_connectors(options, growing + padding)

    # The revision will gain a digit while the list is being sent back.
    while revision_of("")["revision"] < 97:
        call("PUT", "/master", two_connectors([], []))
    call("PUT", "/master", padded(0))
    before = revision_of("")
    room = MOST_BYTES - len(send("GET", "/master")[1])
    assert len(encode(padded(room + 1))) < MOST_BYTES

    # Just under the limit, a list may be refused to leave room for a revision's 19 digits.
    for extra in range(room + 1, room - 19, -1):
        master = padded(extra)
        status, _ = send("PUT", "/master", encode(master))
        if status == 200:
            break
        assert status == 413 and revision_of("") == before, status
    assert status == 200, "a list that could be sent back was refused"

    for _ in range(2):
        check_sends_back()
    assert call("GET", "/master") == {**master, **revision_of("")}


def test_very_long_condition():
    call("PUT", "/master", two_connectors(["a"], [{"when": {"any_of": ["a"] * MOST}}]))
    before = revision_of("")
    for count in [2_000_000, MOST + 1]:
        call("PUT", "/master", two_connectors(["a"], [{"when": {"any_of": ["a"] * count}}]), 400)
        assert revision_of("") == before


def test_fullest_conditions():
    """However a body's entries are split, it's plainly refused, or else all of its routes work."""
    call("PUT", "/master", two_connectors(["a", "b"], []))
    variant = call("POST", "/variants", {"plant_id": 1, "name": "A", "options": ["a"]}, 201)
    table = f"/variants/{variant['id']}/lines/1/splices"
    call("POST", "/lines", {"plant_id": 1, "name": "South"}, 201)
    met_by = {"all_of": "a", "any_of": "a", "none_of": "b", "only_lines": 1, "except_lines": 2}

    for field, entry in met_by.items():
        fit = (MOST_BYTES - 1000) // len(encode(entry) + b",")
        for count in [MOST + 1, fit]:
            master = two_connectors(["a", "b"], [{"when": {field: [entry] * count}}])
            call("PUT", "/master", master, 400)

    for fields in [["all_of", "any_of", "none_of"], ["only_lines", "except_lines"]]:
        when = {field: [met_by[field]] * MOST for field in fields}
        count = MOST_BYTES // (len(encode(when)) + 100)
        call("PUT", "/master", two_connectors(["a", "b"], [{"when": when}] * count))
        check_sends_back()
        assert call("GET", table)["count"] == count
        assert len(call("GET", table + ".csv").splitlines()) == 7 + count


with running_server():
    call("POST", "/plants", {"name": "Ghent"}, 201)
    call("POST", "/lines", {"plant_id": 1, "name": "North"}, 201)
    test_most_rows()
    test_slowest_searches([TABLE, TABLE + ".csv"])
    test_longest_wire()
    test_most_memory()
    call("DELETE", "/variants/1", expected=204)
    test_large_list_sends_back()
    test_fullest_list_sends_back()
    test_very_long_condition()
    test_fullest_conditions()
