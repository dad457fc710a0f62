#!/usr/bin/env python3
"""Checks that the queries and WRAP answer within a minute, with 50 workstations all at their quota.
It then starts the server with --restored, and checks that the ids are new.

Usage: slow/queries.py PROGRAM PORT
"""
import os
import random
import sys
import tempfile
import time
from pathlib import Path

os.environ.update(PROGRAM=os.path.abspath(sys.argv[1]), PORT=sys.argv[2], ASSETS="1000000")
sys.dont_write_bytecode = True
sys.path.append(str(Path(__file__).resolve().parent.parent / "test"))
import load


def hold_up_to_quotas():
    rng, batch = random.Random(2), 500_000
    with load.step("reach every camera's quota of references"):
        for _ in range(load.ASSETS, len(load.CAMERAS) * load.MAX_REFERENCES, batch):
            frames = rng.choices(load.FRAMES, k=batch)
            load.create_together(load.CAMERAS, [f"HOLD {frame}" for frame in frames])


def time_queries():
    line_counts = {
        "UNUSED frames/": 0,
        "SPACE /": 2,
        "SPACE frames/": 1 + load.ASSETS,
        "KEEPS": len(load.CAMERAS),
        "KEEPS camera-0": 0,
    }
    for query, count in line_counts.items():
        began = time.monotonic()
        with load.step(query):
            assert load.send("operator", query)[0] == f"OK {count}"
        assert time.monotonic() - began < 60


def holds_of(camera):
    """Returns a map from each hold's id to its asset."""
    lines = load.send(camera, f"REFERENCES {camera}")[1:]
    return {hold: asset for _, hold, _, asset in map(str.split, lines)}


def time_wrap(camera):
    load.wrap_full_quota(camera, max(holds_of(camera)))


def expect_new_ids(camera, earlier):
    renewed = holds_of(camera)
    assert list(renewed.values()) == list(earlier.values()) and renewed.keys().isdisjoint(earlier)
    assert load.send(camera, f"WRAP / {max(earlier)}") == ["ERR stale"]


with tempfile.TemporaryDirectory() as folder:
    os.chdir(folder)
    load.write_tokens(load.CAMERAS)
    with load.running_server():
        load.shoot()
        hold_up_to_quotas()
        time_queries()
        time_wrap("camera-0")
        before_restore = holds_of("camera-1")
    with load.running_server("--restored"):
        expect_new_ids("camera-1", before_restore)
        time_wrap("camera-1")
