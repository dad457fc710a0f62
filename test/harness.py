"""Starts the built server and sends it requests, for the scripts in test/ and slow/."""
import os
import socket
import subprocess
import threading
import time
from concurrent.futures import ThreadPoolExecutor
from contextlib import contextmanager

# A connection's changes wait for the disk one at a time, but those of different connections are
# saved together. So a caller with much to declare opens this many.
CONNECTIONS = 50


def token(name):
    return f"a-token-just-for-{name}"


def write_tokens(workstations):
    with open("tokens", "w") as file:
        for name in [*workstations, "operator"]:
            print(name, int(name == "operator"), token(name), file=file)


@contextmanager
def step(title):
    began = time.monotonic()
    yield
    print(f"{time.monotonic() - began:7.2f} s  {title}", flush=True)


def deal_out(send_share, callers, requests):
    """Deals the requests out to the callers in turn, and has them all send at once."""
    shares = [requests[i::len(callers)] for i in range(len(callers))]
    with ThreadPoolExecutor(len(callers)) as pool:
        list(pool.map(send_share, callers, shares))


class Server:
    """The built program on a port, with its data and its tokens file in the current folder."""

    def __init__(self, program, port):
        self.program, self.port = os.path.abspath(program), int(port)

    @classmethod
    def from_environment(cls):
        """The test runner sets PROGRAM and PORT."""
        return cls(os.environ["PROGRAM"], os.environ["PORT"])

    @contextmanager
    def running(self, *options):
        flags = ["--listen", f"127.0.0.1:{self.port}", "--data", "data", "--tokens", "tokens"]
        with subprocess.Popen([self.program, *flags, *options], stdout=subprocess.PIPE) as process:
            try:
                with step("start"):
                    assert process.stdout.readline().startswith(b"listening on")
                yield process
            finally:
                process.kill()

    def connect(self, timeout):
        return socket.create_connection(("127.0.0.1", self.port), timeout)

    def send_all(self, caller, requests):
        """Sends the requests on one connection without waiting, and returns the replies' lines."""
        with self.connect(timeout=300) as connection:
            def write():
                # "end" isn't a command, so the server closes the connection there.
                for request in [f"AUTH {token(caller)}", *requests, "end"]:
                    connection.sendall(f"{request}\n".encode())

            threading.Thread(target=write, daemon=True).start()
            lines = [line.rstrip("\n") for line in connection.makefile()]
        assert lines[0] == "OK" and lines[-1] == "ERR syntax", lines[-1:]
        return lines[1:-1]

    def send(self, caller, request):
        return self.send_all(caller, [request])

    def expect_ok(self, caller, requests):
        """Expects a plain OK for each request."""
        assert self.send_all(caller, requests) == ["OK"] * len(requests)

    def expect_values(self, caller, requests):
        """Expects OK and an id or a count for each request, and returns those."""
        replies = self.send_all(caller, requests)
        rejections = {reply for reply in replies if not reply.startswith("OK ")}
        assert len(replies) == len(requests) and not rejections, rejections
        return [reply[3:] for reply in replies]

    def create(self, caller, request):
        """Creates a reference or a link, and returns its id."""
        return self.expect_values(caller, [request])[0]

    def create_many(self, caller, requests):
        """Creates references or links, in no particular order."""
        deal_out(self.expect_values, [caller] * CONNECTIONS, requests)
