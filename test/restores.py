#!/usr/bin/env python3
"""Restores a backup with pg_restore, while the built program is being called."""
import json
import os
import pathlib
import re
import subprocess
import time

from client import call, running_server, send
from lists import mesh
from steps import LINES, add_variants, draft_of, save, set_up

DATABASE = os.environ["DATABASE_URL"]
ENGLISH = {**os.environ, "LC_ALL": "C"}
RESTORE = ["pg_restore", "-d", DATABASE, "backup"]
TABLE = "/variants/1/lines/1/splices"
WIRES = 9000


def large_list():
    def points(kind, count):
        return [{"name": f"{kind}{i}", "x_mm": i, "y_mm": 0} for i in range(count)]

    plain = {"colour": "red", "gauge": 1, "length_mm": 100}
    return {
        "options": ["mirror", "heater"],
        "connectors": points("X", 500),
        "splices": points("S", 3000),
        "wires": [{"name": f"W{i}", "from": f"X{i % 500}", "to": f"S{i % 3000}", **plain} for i in range(WIRES)],
    }


def back_up():
    subprocess.run(["pg_dump", "-Fc", "-f", "backup", DATABASE], check=True)


def test_a_station_looks_up_its_table_during_a_parallel_restore():
    """The backup's revision is never looked up beforehand, so its table isn't in the cache."""
    for _ in range(8):
        backed_up = save("", large_list())["revision"]
        back_up()
        save("", large_list())
        call("GET", TABLE)

        command = [*RESTORE, "--clean", "--if-exists", "-j", "4", "--verbose"]
        with subprocess.Popen(command, stderr=subprocess.PIPE, env=ENGLISH) as restoring:
            # `stet test` fails a script if a statement names a missing table, so wait for the new ones.
            assert any(b"entering main parallel loop" in line for line in restoring.stderr)
            while restoring.poll() is None:
                status, content = send("GET", TABLE + "?limit=1")
                assert status >= 400 or json.loads(content)["count"] == WIRES, content
                time.sleep(0.02)
            assert restoring.returncode == 0, restoring.stderr.read()

        table = call("GET", TABLE)
        assert (table["revision"], table["count"]) == (backed_up, WIRES)


def steps_after_the_tables_exist():
    """Each is its id, what it does, and the ids of what it depends on, in an order that works."""
    listing = subprocess.check_output([*RESTORE, "--list", "--verbose"], text=True, env=ENGLISH)
    entries = re.findall(r"^(\d+); \d+ \d+ (.*)\n;\tdepends on: (.*)", listing, re.MULTILINE)
    kinds = ("TABLE DATA", "SEQUENCE SET", "CONSTRAINT", "FK CONSTRAINT", "INDEX", "TRIGGER")
    return [(step, what, needs.split()) for step, what, needs in entries if what.startswith(kinds)]


def run_steps(steps):
    pathlib.Path("steps").write_text("".join(f"{step};\n" for step, _, _ in steps))
    subprocess.run([*RESTORE, "--use-list=steps"], check=True)


def replies(draft, line):
    """What each route that reads sends. The lines only differ in their names."""
    table = f"/variants/1/lines/{line}/splices"
    paths = ["/plants", "/lines", "/variants", "/accounts", "/drafts", "/master", table, table + ".csv"]
    paths += [draft + "/master", draft + "/impact", f"{draft}/variants/1/lines/{line}/changes"]
    sent = [send("GET", path) for path in paths]
    return [(status, re.sub(rb"Line: Line \d+", b"", content)) for status, content in sent]


def test_each_reply_is_whole_or_refused_whichever_table_is_loaded_last():
    """A parallel restore may do all else first, apart from the steps that need that table."""
    call("POST", "/accounts", {"name": "Eve", "role": "engineer"}, 201)
    save("", {**mesh(6, 1), "options": ["mirror"]})
    draft = draft_of(mesh(6, 2))
    right = replies(draft, 1)
    back_up()

    steps = steps_after_the_tables_exist()
    tables = [(what, needs[0]) for _, what, needs in steps if what.startswith("TABLE DATA")]
    assert 9 <= len(tables) < LINES and all(status == 200 for status, _ in right)

    # Each round has a line of its own, whose table isn't in the cache.
    for line, (what, table) in enumerate(tables, 2):
        subprocess.run(["psql", "-q", "-d", DATABASE, "-c", "drop owned by current_user"], check=True)
        subprocess.run([*RESTORE, "--section=pre-data"], check=True)
        run_steps(step for step in steps if table not in step[2])
        for (status, content), (_, whole) in zip(replies(draft, line), right):
            assert status >= 400 or content == whole, (what, content)

        run_steps(step for step in steps if table in step[2])
        assert replies(draft, line) == right, what


with running_server():
    set_up()
    add_variants(1)
    test_each_reply_is_whole_or_refused_whichever_table_is_loaded_last()
    test_a_station_looks_up_its_table_during_a_parallel_restore()
