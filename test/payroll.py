#!/usr/bin/env python3
"""Pays 20,000 staff each month, and then lists and exports it all, in limited time and memory.

To try another size, pass the number of months.
"""
import os
import subprocess
import sys
import time

PROGRAM = os.environ["PROGRAM"]
MONTHS = range(int(sys.argv[1]) if sys.argv[1:] else 60)
STAFF = [f"emp/{n:06}" for n in range(20_000)]
STAMPS = [f"{1980 + month // 12}-{1 + month % 12:02}-01T00:00:00.000Z" for month in MONTHS]
VERSIONS = len(STAFF) * len(MONTHS)

# This is half of what's allowed, so that even five years of rows don't fit.
MAX_BYTES = 100_000_000
MAX_SECONDS = 60


def run(*arguments):
    return subprocess.run([PROGRAM, *arguments], check=True, stdout=subprocess.PIPE, text=True).stdout


def transaction(month):
    puts = "".join(f"put t {key} pay {month}\n" for key in STAFF)
    return f"begin t\n{puts}commit t at {STAMPS[month]}\n"


def rows(keys, months):
    return "".join(
        f"{STAMPS[month]}\t{key}\t{'changed' if month else 'added'}\tpay {month}\n"
        for key in keys
        for month in months
    )


def expect_output(arguments, pieces, totals):
    with open("output", "w+") as output:
        started = time.monotonic()
        command = subprocess.Popen([PROGRAM, *arguments], stdout=output)
        _, status, usage = os.wait4(command.pid, 0)
        seconds, memory = time.monotonic() - started, usage.ru_maxrss * 1024
        print(*arguments, f"took {seconds:.1f} s and {memory // 1_000_000} MB")
        assert status == 0 and seconds <= MAX_SECONDS and memory <= MAX_BYTES

        output.seek(0)
        for piece in pieces:
            assert output.read(len(piece)) == piece, piece[:100]
        assert output.read().startswith(f"{totals}# {VERSIONS} versions; ")


with open("script", "w") as script:
    script.writelines(map(transaction, MONTHS))
with open("query", "w") as script:
    script.write("changes by-time\n")
run("init", "db")
run("run", "db", "script")

totals = f"# 0 at start; 20000 added, {VERSIONS - 20_000} changed, 0 deleted; 20000 at end\n"
expect_output(["changes", "db"], (rows([key], MONTHS) for key in STAFF), totals)
for by_time in [["changes", "db", "--by-time"], ["run", "db", "query"]]:
    expect_output(by_time, (rows(STAFF, [month]) for month in MONTHS), totals)
expect_output(["export", "db"], map(transaction, MONTHS), "")

# An export that meets damage part of the way through still loads, as far as some whole month.
with open("db/history", "r+b") as history:
    history.seek(os.path.getsize("db/history") * 50 // len(MONTHS))
    history.write(b"damage")
with open("partial", "w") as partial:
    assert subprocess.run([PROGRAM, "export", "db"], stdout=partial).returncode == 3
run("init", "copy", "--page-size", "1024")
loaded = subprocess.run([PROGRAM, "run", "copy", "partial"], stdout=subprocess.PIPE, text=True)
whole = MONTHS[: loaded.stdout.count("committed at")]
assert whole and loaded.returncode == 1
assert run("export", "copy").startswith("".join(map(transaction, whole)) + "#")
