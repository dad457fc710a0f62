#!/usr/bin/env python3
"""Times the built server as an episode is cleared up shot by shot."""
import sys
import tempfile
import time
from contextlib import chdir, contextmanager

sys.dont_write_bytecode = True
from harness import Server, step, write_tokens
from studios import create_set

SHOTS = [f"ep2/sh{i}/" for i in range(2_500)]
SCAN = "sets/kitchen/scan"
server = Server.from_environment()


@contextmanager
def fresh_server():
    with tempfile.TemporaryDirectory(dir=".") as folder, chdir(folder):
        write_tokens(["ann", "bo"])
        with server.running():
            yield


def timed(caller, requests):
    began = time.monotonic()
    return server.send_all(caller, requests), time.monotonic() - began


def expect_in_seconds(caller, requests, lines):
    """Each change waits for the disk, so this allows for the time that as many empty ones take."""
    _, empty = timed("ann", ["READY"] * len(requests))
    with step(f"{len(requests)} requests, from {requests[0]}"):
        replies, seconds = timed(caller, requests)
    assert replies == lines
    assert seconds < 5 + 3 * empty, f"they took {seconds:.0f} s"


def sweep_each_shot():
    frames = {shot: [f"{shot}{i:04}.exr" for i in range(20)] for shot in SHOTS}
    server.create_many("bo", [f"REGISTER {frame}" for shot in SHOTS for frame in frames[shot]])
    last = server.create("bo", f"HOLD {SCAN}")
    assert server.send("bo", f"WRAP / {last}") == [f"OK {20 * len(SHOTS) + 1}"]
    server.create_many("ann", [f"REGISTER {shot}scene" for shot in SHOTS])
    server.create_many("ann", [f"LINK {shot}scene {SCAN}" for shot in SHOTS])
    listings = [line for shot in SHOTS for line in ["OK 20", *frames[shot]]]
    expect_in_seconds("operator", [f"SWEEP {shot}" for shot in SHOTS], listings)


def wrap_each_shot(shots):
    frames = [f"{shot}{i:04}.exr" for shot in SHOTS for i in range(100)]
    server.create_many("ann", [f"REGISTER {frame}" for frame in frames])
    holds = sorted(line.split() for line in server.send("ann", "REFERENCES ann")[1:])
    last = {frame[:frame.rindex("/") + 1]: hold for _, hold, _, frame in holds}
    wraps = [f"WRAP {shot} {last[shot]}" for shot in shots]
    expect_in_seconds("ann", wraps, ["OK 100"] * len(shots))


with fresh_server():
    create_set(server, SCAN, "sets/kitchen/")
    sweep_each_shot()
for order in [SHOTS, SHOTS[::-1]]:
    with fresh_server():
        wrap_each_shot(order)
