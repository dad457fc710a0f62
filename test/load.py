#!/usr/bin/env python3
"""Takes the built server through a whole production, with the longest names and one long chain.

The test runner sets PROGRAM and PORT. slow/largest.sh raises ASSETS until every quota is reached.
"""
import os
import shutil
import sys
import threading
from concurrent.futures import ThreadPoolExecutor
from contextlib import contextmanager

sys.dont_write_bytecode = True
from harness import Server, step, write_tokens
from studios import CAMERAS, MAX_ASSETS, MAX_HANDOFFS, MAX_REFERENCES, MAX_SIZE
from studios import frame_names, shoot, wrap_full_quota

ASSETS = int(os.environ.get("ASSETS", 10_000))
FRAMES = frame_names(ASSETS)
server = Server.from_environment()


def expect_listing(request, lines):
    with step(f"{request}, with {len(lines)} lines"):
        reply = server.send("operator", request)
    assert reply == [f"OK {len(lines)}", *lines], reply[:2]


@contextmanager
def repeating(caller, request, reply):
    """Has the caller send a request over and over, and expects the same reply each time."""
    done = threading.Event()

    def repeat():
        while not done.wait(0.05):
            assert server.send(caller, request) == [reply]

    with ThreadPoolExecutor(1) as pool:
        repeats = pool.submit(repeat)
        try:
            yield
        finally:
            done.set()
        repeats.result()


def reach_quotas():
    """Returns the id of the hoarder's last hold."""
    with step("reach the quotas"):
        server.create("hoarder", f"HOLD {FRAMES[0]}")
        server.create_many("hoarder", [f"PASS {FRAMES[0]} camera-0"] * MAX_HANDOFFS)
        assert server.send("hoarder", f"PASS {FRAMES[0]} editor") == ["ERR quota"]
        if ASSETS == MAX_ASSETS:
            assert server.send("editor", "REGISTER one-more") == ["ERR quota"]
            assert server.send("hoarder", f"LINK {FRAMES[0]} {FRAMES[9]}") == ["ERR quota"]
            server.create("hoarder", f"LINK {FRAMES[0]} {FRAMES[1]}")
        server.create_many("hoarder", [f"HOLD {FRAMES[0]}"] * (MAX_REFERENCES - 2))
        handoff = server.create("camera-0", f"PASS {FRAMES[0]} hoarder")
        assert server.send("camera-0", f"PASS {FRAMES[0]} hoarder") == ["ERR quota"]
        assert server.send("hoarder", f"CONFIRM {handoff}") == ["OK"]
        assert server.send("hoarder", f"HOLD {FRAMES[0]}") == ["ERR quota"]
        listing = server.send("operator", "REFERENCES hoarder")
        assert len(listing) == 1 + MAX_REFERENCES + MAX_HANDOFFS
    return handoff


def recover():
    with step("refuse to offer anything"):
        requests = ["UNUSED", "CONDEMNED", f"CONDEMN {FRAMES[0]}"]
        assert server.send_all("operator", requests) == ["ERR recovering"] * len(requests)
    with step("let the hoarder go over its quotas"):
        server.create("hoarder", f"HOLD {FRAMES[0]}")
        server.create_many("hoarder", [f"PASS {FRAMES[0]} camera-0"] * MAX_HANDOFFS)
        assert server.send("hoarder", f"PASS {FRAMES[0]} editor") == ["ERR quota"]
    with step("hear from all but the hoarder"), ThreadPoolExecutor(len(CAMERAS)) as pool:
        for reply in pool.map(lambda name: server.send(name, "READY"), [*CAMERAS, "editor"]):
            assert reply == ["OK"]
    statuses = server.send("operator", "WORKSTATIONS")
    assert [line.split()[0] for line in statuses if " recovering " in line] == ["hoarder"]
    assert server.send("operator", "UNUSED") == ["ERR recovering"]


def find_renewed(earlier_id):
    """Returns the id that the restore gave to the editor's only hold."""
    assert server.send("editor", f"RELEASE {earlier_id}") == ["ERR stale"]
    [_, line] = server.send("editor", "REFERENCES editor")
    return line.split()[1]


def expect_space(columns):
    """Expects every frame's bytes in the one of SPACE's three columns that `columns` leaves open."""
    totals = [("frames/", ASSETS * MAX_SIZE), *((frame[:-1], MAX_SIZE) for frame in sorted(FRAMES))]
    expect_listing("SPACE frames/", [f"{folder} {columns.format(size)} 0" for folder, size in totals])


def clean_up(last_reference):
    with step("retire all but the editor"):
        server.expect_values("operator", [f"RETIRE {name}" for name in [*CAMERAS, "hoarder"]])
    with step("list nothing"):
        assert server.send("operator", "UNUSED") == ["OK 0"]
    expect_listing("KEEPS editor", [f"{frame} {MAX_SIZE}" for frame in sorted(FRAMES)])
    expect_listing("KEEPS", [f"editor {ASSETS} {ASSETS * MAX_SIZE}"])
    with step("show the longest chain"):
        chain = server.send("operator", f"WHY {FRAMES[-1]}")
    assert chain[1] == f"hold {last_reference} editor {FRAMES[0]}"
    assert [line.split()[-1] for line in chain[1:]] == FRAMES
    with step("refuse to condemn its far end"):
        assert server.send("operator", f"CONDEMN {FRAMES[-1]}") == ["ERR in_use"]

    assert server.send("editor", f"RELEASE {last_reference}") == ["OK"]
    by_name = sorted(FRAMES)
    listings = {"UNUSED": by_name, f"CONDEMN {FRAMES[0]}": FRAMES, "CONDEMNED": by_name}
    with repeating("editor", f"RELEASE {last_reference}", "ERR stale"):
        for request, names in listings.items():
            with step(f"{request.split()[0]} with every frame"):
                reply = server.send("operator", request)
            assert reply == [f"OK {ASSETS}", *names], reply[0]
    assert server.send("operator", f"FORGET {FRAMES[0]}") == ["OK"]


def sweep():
    workstations = sorted([*CAMERAS, "editor", "hoarder"])
    expect_space("{} 0 0")
    expect_listing("KEEPS", [f"{name} 0 0" for name in workstations])
    expect_listing("SWEEP frames/", [])
    with step("retire them all"):
        server.expect_values("operator", [f"RETIRE {name}" for name in workstations])
    for verb in ["UNUSED", "SWEEP", "CONDEMNED"]:
        expect_listing(f"{verb} frames/", sorted(FRAMES))
    expect_space("0 0 {}")


def main():
    write_tokens([*CAMERAS, "editor", "hoarder"])
    with server.running():  # This one ends by being killed.
        shoot(server, FRAMES)
        last_hoarded = reach_quotas()
        last_reference = server.create("editor", f"HOLD {FRAMES[0]}")

    shutil.copytree("data", "backup")
    with server.running("--restored") as process:
        recover()
        clean_up(find_renewed(last_reference))
        process.terminate()
        assert process.wait(60) == 0

    with server.running():
        assert server.send("operator", "CONDEMNED")[1:] == sorted(FRAMES[1:])

    shutil.rmtree("data")
    os.rename("backup", "data")
    with server.running():
        wrap_full_quota(server, "hoarder", last_hoarded)
        sweep()


if __name__ == "__main__":
    main()
