#!/usr/bin/env python3
"""Checks that a change to one shot takes about as long as an empty one, however large the studio.

Every other caller waits for a change, so none may read what's outside the part that it names.
"""
import sys
import time
from collections import defaultdict
from statistics import median

sys.dont_write_bytecode = True
from harness import Server, token, write_tokens
from studios import create_set

server = Server.from_environment()
seconds = defaultdict(list)


def connect(caller):
    """Returns a function that times a request, expects OK, and returns the word after that."""
    connection = server.connect(timeout=60)
    replies = connection.makefile()

    def send(request, listing=()):
        began = time.monotonic()
        connection.sendall(f"{request}\n".encode())
        status, _, word = replies.readline().strip().partition(" ")
        assert status == "OK", (request, word)
        assert [replies.readline().strip() for _ in listing] == list(listing)
        verb, *arguments = request.split()
        folders = [argument for argument in arguments if argument.endswith("/")]
        seconds[" ".join([caller, verb, *folders])].append(time.monotonic() - began)
        return word

    send(f"AUTH {token(caller)}")
    return send


def make_each_change():
    ann("READY")
    holds = [ann("REGISTER shot/frame"), ann("REGISTER shot/take"), ann("HOLD shot/scene")]
    ann("SIZE shot/scene 1")
    ann(f"UNLINK shot/scene shot/frame {ann('LINK shot/scene shot/frame')}")
    ann("LINK shot/take shot/scene")
    bo(f"DECLINE {ann('PASS shot/scene bo')}")
    bo(f"CONFIRM {ann('PASS shot/scene bo')}")
    for hold in holds:
        ann(f"RELEASE {hold}")
    for order, name in [("CONDEMN shot/take", "shot/take"), ("SWEEP shot/", "shot/frame")]:
        operator(order, listing=[name])
        operator(f"FORGET {name}")

    # Ann has many holds outside her folder, and Bo has few in folders where she has many.
    ann(f"WRAP props/ {ann('HOLD props/cup')}")
    for folder in ["set/", "/"]:
        bo(f"WRAP {folder} {bo('HOLD set/0.jpg')}")


write_tokens(["ann", "bo"])
with server.running():
    ann, bo, operator = map(connect, ["ann", "bo", "operator"])
    create_set(server, "shot/scene", "set/")
    ann("REGISTER props/cup")
    for _ in range(100):
        make_each_change()

limit = 0.002 + 3 * median(seconds["ann READY"])
slow = {kind: f"{median(times) * 1000:.0f} ms" for kind, times in seconds.items()
        if median(times) > limit and not kind.endswith("AUTH")}
assert not slow, slow
