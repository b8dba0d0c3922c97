#!/usr/bin/env python3
"""Pays 20,000 staff each month, and then lists and exports it all, in limited time and memory.

To try another size, pass the number of months.
"""
import os
import subprocess
import sys

from common import PROGRAM, load, measure, puts, run, transaction, write_script

MONTHS = range(int(sys.argv[1]) if sys.argv[1:] else 60)
STAFF = [f"emp/{n:06}" for n in range(20_000)]
STAMPS = [f"{1980 + month // 12}-{1 + month % 12:02}-01T00:00:00.000Z" for month in MONTHS]
VERSIONS = len(STAFF) * len(MONTHS)

# This is half of what's allowed, so that even five years of rows don't fit.
MAX_BYTES = 100_000_000
MAX_SECONDS = 60


def pay(month):
    return transaction(puts(STAFF, f"pay {month}"), f"commit t at {STAMPS[month]}")


def rows(keys, months):
    return "".join(
        f"{STAMPS[month]}\t{key}\t{'changed' if month else 'added'}\tpay {month}\n"
        for key in keys
        for month in months
    )


def expect_output(arguments, pieces, totals):
    took = measure(*arguments)
    assert took.seconds <= MAX_SECONDS and took.memory_bytes <= MAX_BYTES
    with open("output") as output:
        for piece in pieces:
            assert output.read(len(piece)) == piece, piece[:100]
        assert output.read().startswith(f"{totals}# {VERSIONS} versions; ")


load(map(pay, MONTHS))
write_script("query", ["changes by-time\n"])

totals = f"# 0 at start; 20000 added, {VERSIONS - 20_000} changed, 0 deleted; 20000 at end\n"
expect_output(["changes", "db"], (rows([key], MONTHS) for key in STAFF), totals)
for by_time in [["changes", "db", "--by-time"], ["run", "db", "query"]]:
    expect_output(by_time, (rows(STAFF, [month]) for month in MONTHS), totals)
expect_output(["export", "db"], map(pay, MONTHS), "")

# An export that meets damage part of the way through still loads, as far as some whole month.
with open("db/history", "r+b") as history:
    history.seek(os.path.getsize("db/history") * 50 // len(MONTHS))
    history.write(b"damage")
with open("partial", "w") as partial:
    assert subprocess.run([PROGRAM, "export", "db"], stdout=partial).returncode == 3
run("init", "copy", "--page-size", "1024")
loaded = subprocess.run([PROGRAM, "run", "copy", "partial"], stdout=subprocess.PIPE, text=True)
whole = MONTHS[: loaded.stdout.count("committed at")]
assert whole and loaded.returncode == 1
assert run("export", "copy").startswith("".join(map(pay, whole)) + "#")
