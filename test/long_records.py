#!/usr/bin/env python3
"""Hires many staff beside one long record, which mustn't cost each of them space or time."""
import os
import re

from common import load, measure, measured_output, puts, run, transaction


def put_in(year, keys, value):
    return transaction(puts(keys, value), f"commit t at {year}-01-01")


def expect_quick(arguments, most_seconds):
    """Returns the output."""
    assert measure(*arguments).processor_seconds <= most_seconds
    return measured_output()


staff = [f"emp/{n:06}" for n in range(1, 200_001)]
for size in [5000, 4000, 2500]:
    load([put_in(1980, ["about"], "x" * size), put_in(1990, reversed(staff), "clerk")])
    *rows, report = run("scan", "db").splitlines()
    file_size = os.path.getsize("db/current")
    print(f"beside {size} bytes: {file_size} bytes, and {report}")
    assert rows == ["about\t" + "x" * size] + [f"{key}\tclerk" for key in staff]
    assert file_size <= 25_000_000 and int(re.search(r"(\d+) pages visited", report).group(1)) <= 4500
    run("check", "db")

staff, handbook = [f"emp/{n:07}" for n in range(1, 1_000_001)], "x" * 5_000_000
editions = [put_in(year, ["handbook"], handbook) for year in [1980, 1981]]
load([*editions, put_in(1990, staff, "clerk")])
scanned = expect_quick(["scan", "db", "--at", "1980-06-01"], 1)
assert scanned.startswith(f"handbook\t{handbook}\n# 1 record; ") and scanned.endswith(" 1 sealed\n")
assert expect_quick(["check", "db"], 3).startswith("records: 1000001\nversions: 1000002\n")
assert expect_quick(["changes", "db"], 3).splitlines()[:-1] == [
    *(f"1990-01-01T00:00:00.000Z\t{key}\tadded\tclerk" for key in staff),
    f"1980-01-01T00:00:00.000Z\thandbook\tadded\t{handbook}",
    f"1981-01-01T00:00:00.000Z\thandbook\tchanged\t{handbook}",
    "# 0 at start; 1000001 added, 1 changed, 0 deleted; 1000001 at end",
]
