#!/usr/bin/env python3
"""Runs README.md's example against the built program."""
import os
import pathlib
import re
import subprocess

from client import TOKEN, call, running_server

readme = (pathlib.Path(__file__).resolve().parent.parent / "README.md").read_text()
start, *steps = re.findall(r"```sh\n(.*?)```", readme, re.DOTALL)
[shown_token] = re.findall(r"ADMIN_TOKEN=(\S+) stet run", start)
script = "".join(steps).replace(shown_token, TOKEN).replace("127.0.0.1:8080", os.environ["URL"])

with running_server():
    printed = subprocess.check_output(["sh", "-ec", script], encoding="utf-8")
    for expected in [
        '"wire":"W1+W2","colour":"red","gauge":1.50,"length_mm":900',
        "Rows: 2 of 3",
        '"items":[{"variant_id":2,"line_id":1,"before":null,"after":null,"removed":1,"added":1}]',
    ]:
        assert expected in printed, printed
    assert '"error"' not in printed, printed
    assert call("GET", "/master")["wires"][2]["length_mm"] == 300
