#!/usr/bin/env python3
"""Restores a backup with pg_restore, while the built program is being called."""
import json
import os
import subprocess
import time

from client import call, running_server, send
from impacts import save

DATABASE = os.environ["DATABASE_URL"]
RESTORE = ["pg_restore", "-d", DATABASE, "backup"]
TABLE = "/variants/1/lines/1/splices"
WIRES = 9000


def large_list():
    def points(kind, count):
        return [{"name": f"{kind}{i}", "x_mm": i, "y_mm": 0} for i in range(count)]

    plain = {"colour": "red", "gauge": 1, "length_mm": 100}
    return {
        "options": ["mirror", "heater"],
        "connectors": points("X", 500),
        "splices": points("S", 3000),
        "wires": [{"name": f"W{i}", "from": f"X{i % 500}", "to": f"S{i % 3000}", **plain} for i in range(WIRES)],
    }


def back_up():
    subprocess.run(["pg_dump", "-Fc", "-f", "backup", DATABASE], check=True)


def test_a_station_looks_up_its_table_during_a_parallel_restore():
    """The backup's revision is never looked up beforehand, so its table isn't in the cache."""
    for _ in range(8):
        backed_up = save("", large_list())["revision"]
        back_up()
        save("", large_list())
        call("GET", TABLE)

        command = [*RESTORE, "--clean", "--if-exists", "-j", "4", "--verbose"]
        with subprocess.Popen(command, stderr=subprocess.PIPE, env={**os.environ, "LC_ALL": "C"}) as restoring:
            # `stet test` fails a script if a statement names a missing table, so wait for the new ones.
            assert any(b"entering main parallel loop" in line for line in restoring.stderr)
            while restoring.poll() is None:
                status, content = send("GET", TABLE + "?limit=1")
                assert status >= 400 or json.loads(content)["count"] == WIRES, content
                time.sleep(0.02)
            assert restoring.returncode == 0, restoring.stderr.read()

        table = call("GET", TABLE)
        assert (table["revision"], table["count"]) == (backed_up, WIRES)


with running_server():
    call("POST", "/plants", {"name": "Ghent"}, 201)
    call("POST", "/lines", {"plant_id": 1, "name": "North"}, 201)
    call("POST", "/variants", {"plant_id": 1, "name": "Base", "options": []}, 201)
    test_a_station_looks_up_its_table_during_a_parallel_restore()
