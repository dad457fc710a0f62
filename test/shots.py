#!/usr/bin/env python3
"""Times the built server as an episode is cleared up shot by shot."""
import sys
import tempfile
import time
from contextlib import chdir, contextmanager

sys.dont_write_bytecode = True
import load

SHOTS = [f"ep2/sh{i}/" for i in range(2_500)]
SCAN = "sets/kitchen/scan"
PHOTOS = [f"sets/kitchen/{i}.jpg" for i in range(100_000)]


@contextmanager
def fresh_server():
    with tempfile.TemporaryDirectory(dir=".") as folder, chdir(folder):
        load.write_tokens(["ann", "bo"])
        with load.running_server():
            yield


def create(caller, requests):
    load.create_together([caller] * 50, requests)


def timed(caller, requests):
    began = time.monotonic()
    return load.send_all(caller, requests), time.monotonic() - began


def expect_in_seconds(caller, requests, lines):
    """Each change waits for the disk, so this allows for the time that as many empty ones take."""
    _, empty = timed("ann", ["READY"] * len(requests))
    with load.step(f"{len(requests)} requests, from {requests[0]}"):
        replies, seconds = timed(caller, requests)
    assert replies == lines
    assert seconds < 5 + 3 * empty, f"they took {seconds:.0f} s"


def create_set():
    create("ann", [f"REGISTER {name}" for name in [SCAN, *PHOTOS]])
    create("ann", [f"LINK {SCAN} {photo}" for photo in PHOTOS])


def sweep_each_shot():
    frames = {shot: [f"{shot}{i:04}.exr" for i in range(20)] for shot in SHOTS}
    create("bo", [f"REGISTER {frame}" for shot in SHOTS for frame in frames[shot]])
    [last] = load.create_all("bo", [f"HOLD {SCAN}"])
    load.create_all("bo", [f"WRAP / {last}"])
    create("ann", [f"REGISTER {shot}scene" for shot in SHOTS])
    create("ann", [f"LINK {shot}scene {SCAN}" for shot in SHOTS])
    listings = [line for shot in SHOTS for line in ["OK 20", *frames[shot]]]
    expect_in_seconds("operator", [f"SWEEP {shot}" for shot in SHOTS], listings)


def wrap_each_shot(shots):
    create("ann", [f"REGISTER {shot}{i:04}.exr" for shot in SHOTS for i in range(100)])
    holds = sorted(line.split() for line in load.send("ann", "REFERENCES ann")[1:])
    last = {frame[:frame.rindex("/") + 1]: hold for _, hold, _, frame in holds}
    wraps = [f"WRAP {shot} {last[shot]}" for shot in shots]
    expect_in_seconds("ann", wraps, ["OK 100"] * len(shots))


with fresh_server():
    create_set()
    sweep_each_shot()
for order in [SHOTS, SHOTS[::-1]]:
    with fresh_server():
        wrap_each_shot(order)
