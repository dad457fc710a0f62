#!/usr/bin/env python3
"""Takes the built server through a whole production, with the longest names and one long chain.

The test runner sets PROGRAM and PORT. slow/largest.sh raises ASSETS until every quota is reached.
"""
import os
import random
import shutil
import socket
import subprocess
import threading
import time
from concurrent.futures import ThreadPoolExecutor
from contextlib import contextmanager

MAX_ASSETS, MAX_REFERENCES, MAX_HANDOFFS = 1_000_000, 250_000, 10_000
MAX_SIZE = 10**15 - 1
ASSETS = int(os.environ.get("ASSETS", 10_000))
PORT = int(os.environ["PORT"])
CAMERAS = [f"camera-{i}" for i in range(50)]

# The frames are chained in this order. It isn't that of their names, which the store finds easiest.
# Each has a folder of its own, which gives SPACE the most to do.
FRAMES = [f"frames/{i:0246}/f" for i in random.Random(1).sample(range(ASSETS), ASSETS)]


def token(name):
    return f"a-token-just-for-{name}"


def write_tokens(workstations):
    with open("tokens", "w") as file:
        for name in [*workstations, "operator"]:
            print(name, int(name == "operator"), token(name), file=file)


def send_all(caller, requests):
    """Sends the requests on one connection without waiting, and returns every line of the replies."""
    with socket.create_connection(("127.0.0.1", PORT), timeout=300) as connection:
        def write():
            for request in [f"AUTH {token(caller)}", *requests, "end"]:
                connection.sendall(f"{request}\n".encode())

        threading.Thread(target=write, daemon=True).start()
        lines = [line.rstrip("\n") for line in connection.makefile()]
    assert lines[0] == "OK" and lines[-1] == "ERR syntax", lines[-1:]
    return lines[1:-1]


def send(caller, request):
    return send_all(caller, [request])


def create_all(caller, requests):
    replies = send_all(caller, requests)
    rejections = {reply for reply in replies if not reply.startswith("OK ")}
    assert len(replies) == len(requests) and not rejections, rejections
    return [reply[3:] for reply in replies]


def accept_all(caller, requests):
    assert send_all(caller, requests) == ["OK"] * len(requests)


def create_together(callers, requests, send_share=create_all):
    """Deals the requests out to the callers in turn, and has them all send at once."""
    shares = [requests[i::len(callers)] for i in range(len(callers))]
    with ThreadPoolExecutor(len(callers)) as pool:
        list(pool.map(send_share, callers, shares))


@contextmanager
def step(title):
    began = time.monotonic()
    yield
    print(f"{time.monotonic() - began:7.2f} s  {title}", flush=True)


def expect_listing(request, lines):
    with step(f"{request}, with {len(lines)} lines"):
        reply = send("operator", request)
    assert reply == [f"OK {len(lines)}", *lines], reply[:2]


def wrap_full_quota(caller, last_hold):
    began = time.monotonic()
    with step(f"wrap {MAX_REFERENCES} holds"):
        assert send(caller, f"WRAP frames/ {last_hold}") == [f"OK {MAX_REFERENCES}"]
    assert time.monotonic() - began < 60


@contextmanager
def running_server(*options):
    flags = ["--listen", f"127.0.0.1:{PORT}", "--data", "data", "--tokens", "tokens", *options]
    with subprocess.Popen([os.environ["PROGRAM"], *flags], stdout=subprocess.PIPE) as server:
        try:
            with step("start"):
                assert server.stdout.readline().startswith(b"listening on")
            yield server
        finally:
            server.kill()


@contextmanager
def repeating(caller, request, reply):
    """Has the caller send a request over and over, and expects the same reply each time."""
    done = threading.Event()

    def repeat():
        while not done.wait(0.05):
            assert send(caller, request) == [reply]

    with ThreadPoolExecutor(1) as pool:
        repeats = pool.submit(repeat)
        try:
            yield
        finally:
            done.set()
        repeats.result()


def shoot():
    with step(f"register {ASSETS} frames"):
        create_together(CAMERAS, [f"REGISTER {frame}" for frame in FRAMES])
    with step("size them"):
        create_together(CAMERAS, [f"SIZE {frame} {MAX_SIZE}" for frame in FRAMES], accept_all)
    with step("link each to both of its neighbors"):
        for neighbors in (FRAMES[1:] + FRAMES[-1:], FRAMES[:1] + FRAMES[:-1]):
            create_together(CAMERAS, [f"LINK {a} {b}" for a, b in zip(FRAMES, neighbors)])


def reach_quotas():
    """Returns the id of the hoarder's last hold."""
    hoarders = ["hoarder"] * 50
    with step("reach the quotas"):
        create_all("hoarder", [f"HOLD {FRAMES[0]}"])
        create_together(hoarders, [f"PASS {FRAMES[0]} camera-0"] * MAX_HANDOFFS)
        assert send("hoarder", f"PASS {FRAMES[0]} editor") == ["ERR quota"]
        if ASSETS == MAX_ASSETS:
            assert send("editor", "REGISTER one-more") == ["ERR quota"]
            assert send("hoarder", f"LINK {FRAMES[0]} {FRAMES[9]}") == ["ERR quota"]
            create_all("hoarder", [f"LINK {FRAMES[0]} {FRAMES[1]}"])
        create_together(hoarders, [f"HOLD {FRAMES[0]}"] * (MAX_REFERENCES - 2))
        [handoff] = create_all("camera-0", [f"PASS {FRAMES[0]} hoarder"])
        assert send("camera-0", f"PASS {FRAMES[0]} hoarder") == ["ERR quota"]
        assert send("hoarder", f"CONFIRM {handoff}") == ["OK"]
        assert send("hoarder", f"HOLD {FRAMES[0]}") == ["ERR quota"]
        assert len(send("operator", "REFERENCES hoarder")) == 1 + MAX_REFERENCES + MAX_HANDOFFS
    return handoff


def recover():
    with step("refuse to offer anything"):
        requests = ["UNUSED", "CONDEMNED", f"CONDEMN {FRAMES[0]}"]
        assert send_all("operator", requests) == ["ERR recovering"] * len(requests)
    with step("let the hoarder go over its quotas"):
        create_all("hoarder", [f"HOLD {FRAMES[0]}"])
        create_together(["hoarder"] * 50, [f"PASS {FRAMES[0]} camera-0"] * MAX_HANDOFFS)
        assert send("hoarder", f"PASS {FRAMES[0]} editor") == ["ERR quota"]
    with step("hear from all but the hoarder"), ThreadPoolExecutor(len(CAMERAS)) as pool:
        for reply in pool.map(lambda name: send(name, "READY"), [*CAMERAS, "editor"]):
            assert reply == ["OK"]
    statuses = send("operator", "WORKSTATIONS")
    assert [line.split()[0] for line in statuses if " recovering " in line] == ["hoarder"]
    assert send("operator", "UNUSED") == ["ERR recovering"]


def find_renewed(earlier_id):
    """Returns the id that the restore gave to the editor's only hold."""
    assert send("editor", f"RELEASE {earlier_id}") == ["ERR stale"]
    [_, line] = send("editor", "REFERENCES editor")
    return line.split()[1]


def expect_space(columns):
    """Expects every frame's bytes in the one of SPACE's three columns that `columns` leaves open."""
    totals = [("frames/", ASSETS * MAX_SIZE), *((frame[:-1], MAX_SIZE) for frame in sorted(FRAMES))]
    expect_listing("SPACE frames/", [f"{folder} {columns.format(size)} 0" for folder, size in totals])


def clean_up(last_reference):
    with step("retire all but the editor"):
        create_all("operator", [f"RETIRE {name}" for name in [*CAMERAS, "hoarder"]])
    with step("list nothing"):
        assert send("operator", "UNUSED") == ["OK 0"]
    expect_listing("KEEPS editor", [f"{frame} {MAX_SIZE}" for frame in sorted(FRAMES)])
    expect_listing("KEEPS", [f"editor {ASSETS} {ASSETS * MAX_SIZE}"])
    with step("show the longest chain"):
        chain = send("operator", f"WHY {FRAMES[-1]}")
    assert chain[1] == f"hold {last_reference} editor {FRAMES[0]}"
    assert [line.split()[-1] for line in chain[1:]] == FRAMES
    with step("refuse to condemn its far end"):
        assert send("operator", f"CONDEMN {FRAMES[-1]}") == ["ERR in_use"]

    assert send("editor", f"RELEASE {last_reference}") == ["OK"]
    by_name = sorted(FRAMES)
    listings = {"UNUSED": by_name, f"CONDEMN {FRAMES[0]}": FRAMES, "CONDEMNED": by_name}
    with repeating("editor", f"RELEASE {last_reference}", "ERR stale"):
        for request, names in listings.items():
            with step(f"{request.split()[0]} with every frame"):
                reply = send("operator", request)
            assert reply == [f"OK {ASSETS}", *names], reply[0]
    assert send("operator", f"FORGET {FRAMES[0]}") == ["OK"]


def sweep():
    workstations = sorted([*CAMERAS, "editor", "hoarder"])
    expect_space("{} 0 0")
    expect_listing("KEEPS", [f"{name} 0 0" for name in workstations])
    expect_listing("SWEEP frames/", [])
    with step("retire them all"):
        create_all("operator", [f"RETIRE {name}" for name in workstations])
    for verb in ["UNUSED", "SWEEP", "CONDEMNED"]:
        expect_listing(f"{verb} frames/", sorted(FRAMES))
    expect_space("0 0 {}")


def main():
    write_tokens([*CAMERAS, "editor", "hoarder"])
    with running_server():  # This one ends by being killed.
        shoot()
        last_hoarded = reach_quotas()
        [last_reference] = create_all("editor", [f"HOLD {FRAMES[0]}"])

    shutil.copytree("data", "backup")
    with running_server("--restored") as server:
        recover()
        clean_up(find_renewed(last_reference))
        server.terminate()
        assert server.wait(60) == 0

    with running_server():
        assert send("operator", "CONDEMNED")[1:] == sorted(FRAMES[1:])

    shutil.rmtree("data")
    os.rename("backup", "data")
    with running_server():
        wrap_full_quota("hoarder", last_hoarded)
        sweep()


if __name__ == "__main__":
    main()
