#!/usr/bin/env python3
"""Fills a batch of the real size with one open transaction, and kills the program after that save."""
import os
import subprocess

PROGRAM = os.environ["PROGRAM"]
STAFF = [f"emp/{n:05}" for n in range(24_000)]
EARLY_STAFF = STAFF[::4]


def run(*arguments):
    return subprocess.run([PROGRAM, *arguments], check=True, stdout=subprocess.PIPE, text=True).stdout


def contents(path):
    with open(path, "rb") as file:
        return file.read()


def puts(name, keys, value):
    return f"begin {name}\n" + "".join(f"put {name} {key} {value}\n" for key in keys)


with open("past", "w") as script:
    for post in ["junior clerk", "senior clerk"]:
        script.write(puts("t", EARLY_STAFF, f"{post} in the pension office") + "commit t\n")

# The scan's rows are held until the first batch is full. They're more than a pipe takes, so the
# program then stalls, just after that save and with the transaction still open.
with open("large", "w") as script:
    script.write("scan\n" + puts("large", STAFF, "unconfirmed " * 250) + "commit large\n")

run("init", "db", "--superseded", "10")
run("run", "db", "past")
before, sealed = run("scan", "db").splitlines()[:-1], contents("db/history")

writer = subprocess.Popen([PROGRAM, "run", "db", "large"], stdout=subprocess.PIPE, pipesize=4096)
writer.stdout.readline()
writer.kill()
writer.wait()

current, history = contents("db/current"), contents("db/history")
assert len(current) > 60 << 20, "no full batch was saved"
assert len(history) > len(sealed) and history.startswith(sealed)
assert b"unconfirmed" not in current and b"unconfirmed" not in history
assert run("scan", "db").splitlines()[:-1] == before
assert run("check", "db").startswith("records: 6000\nversions: 12000\n")

# Left alone, the same transaction commits the drafts from both sides of that save.
assert "large committed" in run("run", "db", "large")
assert run("check", "db").startswith("records: 24000\nversions: 36000\n")
assert contents("db/history").startswith(history)
