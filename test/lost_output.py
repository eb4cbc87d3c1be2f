#!/usr/bin/env python3
"""A script that feeds a map has to learn that the labels didn't get there."""
import json
import os
import subprocess

race = {"seats": 1, "rule": {"type": "plurality"}, "candidates": ["a"], "methods": ["mail"],
        "precincts": {}}
with open("setup.json", "w") as setup:
    json.dump({"margins": {}, "contests": {"race": race}}, setup)

with open("setup.json") as read_only:
    run = subprocess.run([os.environ["PROGRAM"], "setup.json"], input=b"", stdout=read_only,
                         stderr=subprocess.PIPE, timeout=60)
assert run.returncode == 3, run
assert run.stderr.startswith(b"callrace: output was lost: "), run
