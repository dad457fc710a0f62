#!/usr/bin/env python3
"""Runs README.md's example, and expects what it shows, apart from the digits of the ids."""
import os
import re
import subprocess
from pathlib import Path

README = (Path(__file__).resolve().parent.parent / "README.md").read_text()


def blocks(language):
    return "".join(re.findall(rf"```{language}\n(.*?)```", README, re.DOTALL))


def number_ids(text):
    """Replaces each id with a number, so that two places which show the same one still have to."""
    numbers = {}
    return re.sub(r"[0-9a-f]{32}", lambda id: f"<{numbers.setdefault(id[0], len(numbers))}>", text)


example = blocks("bash").replace("$PWD/tmp/main", "$PROGRAM").replace("7400", "$PORT")
stop_server = "trap 'kill $! 2> /dev/null || true; wait' EXIT\n"
printed = subprocess.check_output(
    ["bash", "-ec", stop_server + example],
    env={**os.environ, "TMPDIR": os.getcwd()},
    text=True,
    timeout=60,
)
assert printed and number_ids(printed) == number_ids(blocks("text")), printed
