#!/usr/bin/env python3
"""A script that feeds a map has to learn that the labels didn't get there."""
import json
import os
import subprocess
import tempfile

race = {"seats": 1, "rule": {"type": "plurality"}, "candidates": ["a"], "methods": ["mail"],
        "precincts": {}}
with tempfile.NamedTemporaryFile("w") as setup, open(setup.name) as read_only:
    json.dump({"margins": {}, "contests": {"race": race}}, setup)
    setup.flush()
    run = subprocess.run([os.environ["PROGRAM"], setup.name], input=b"", stdout=read_only,
                         stderr=subprocess.PIPE, timeout=60)
assert run.returncode == 3, run
assert run.stderr.startswith(b"callrace: output was lost: "), run
