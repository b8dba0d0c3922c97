#!/usr/bin/env python3
"""Fills a batch of the real size with one open transaction, and kills the program after that save."""
import subprocess

from common import PROGRAM, load, puts, run, transaction, write_script

STAFF = [f"emp/{n:05}" for n in range(24_000)]
EARLY_STAFF = STAFF[::4]


def contents(path):
    with open(path, "rb") as file:
        return file.read()


POSTS = ["junior clerk in the pension office", "senior clerk in the pension office"]
load((transaction(puts(EARLY_STAFF, post)) for post in POSTS), "--superseded", "10")
before, sealed = run("scan", "db").splitlines()[:-1], contents("db/history")

# The scan's rows are held until the first batch is full. They're more than a pipe takes, so the
# program then stalls, just after that save and with the transaction still open.
write_script("large", ["scan\n", transaction(puts(STAFF, "unconfirmed " * 250))])
writer = subprocess.Popen([PROGRAM, "run", "db", "large"], stdout=subprocess.PIPE, pipesize=4096)
writer.stdout.readline()
writer.kill()
writer.wait()

current, history = contents("db/current"), contents("db/history")
assert len(current) > 60 << 20, "no full batch was saved"
assert len(history) > len(sealed) and history.startswith(sealed)
assert b"unconfirmed" not in current and b"unconfirmed" not in history
assert run("scan", "db").splitlines()[:-1] == before
assert run("check", "db").startswith("records: 6000\nversions: 12000\n")

# Left alone, the same transaction commits the drafts from both sides of that save.
assert "t committed" in run("run", "db", "large")
assert run("check", "db").startswith("records: 24000\nversions: 36000\n")
assert contents("db/history").startswith(history)
