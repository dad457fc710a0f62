#!/usr/bin/env python3
"""Checks that the queries and WRAP answer within a minute, with 50 workstations all at their quota.
It then starts the server with --restored, and checks that the ids are new.

Usage: slow/queries.py PROGRAM PORT
"""
import os
import random
import sys
import tempfile
import time
from pathlib import Path

sys.dont_write_bytecode = True
sys.path.append(str(Path(__file__).resolve().parent.parent / "test"))
from harness import Server, deal_out, step, write_tokens
from studios import CAMERAS, MAX_ASSETS, MAX_REFERENCES, frame_names, shoot, wrap_full_quota

FRAMES = frame_names(MAX_ASSETS)
server = Server(program=sys.argv[1], port=sys.argv[2])


def hold_up_to_quotas():
    rng, batch = random.Random(2), 500_000
    with step("reach every camera's quota of references"):
        for _ in range(MAX_ASSETS, len(CAMERAS) * MAX_REFERENCES, batch):
            frames = rng.choices(FRAMES, k=batch)
            deal_out(server.expect_values, CAMERAS, [f"HOLD {frame}" for frame in frames])


def time_queries():
    line_counts = {
        "UNUSED frames/": 0,
        "SPACE /": 2,
        "SPACE frames/": 1 + MAX_ASSETS,
        "KEEPS": len(CAMERAS),
        "KEEPS camera-0": 0,
    }
    for query, count in line_counts.items():
        began = time.monotonic()
        with step(query):
            assert server.send("operator", query)[0] == f"OK {count}"
        assert time.monotonic() - began < 60


def holds_of(camera):
    """Returns a map from each hold's id to its asset."""
    lines = server.send(camera, f"REFERENCES {camera}")[1:]
    return {hold: asset for _, hold, _, asset in map(str.split, lines)}


def time_wrap(camera):
    wrap_full_quota(server, camera, max(holds_of(camera)))


def expect_new_ids(camera, earlier):
    renewed = holds_of(camera)
    assert list(renewed.values()) == list(earlier.values()) and renewed.keys().isdisjoint(earlier)
    assert server.send(camera, f"WRAP / {max(earlier)}") == ["ERR stale"]


with tempfile.TemporaryDirectory() as folder:
    os.chdir(folder)
    write_tokens(CAMERAS)
    with server.running():
        shoot(server, FRAMES)
        hold_up_to_quotas()
        time_queries()
        time_wrap("camera-0")
        before_restore = holds_of("camera-1")
    with server.running("--restored"):
        expect_new_ids("camera-1", before_restore)
        time_wrap("camera-1")
