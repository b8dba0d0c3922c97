#!/usr/bin/env python3
"""Hires 100,000 staff, lets most of them go, and counts the pages that a scan of today visits."""
import os
import re

from common import deletes, load, puts, run, transaction

STAFF = [f"emp/{n:06}" for n in range(1, 100_001)]


def load_and_check(pieces):
    load(pieces)
    run("check", "db")


def expect_rows(keys, value, *options):
    """Returns the scan's last line."""
    *rows, report = run("scan", "db", *options).splitlines()
    assert rows == [f"{key}\t{value}" for key in keys], options
    return report


def expect_today(keys, value, most_pages):
    report = expect_rows(keys, value)
    assert int(re.search(r"(\d+) current, 0 sealed", report).group(1)) <= most_pages, report


for stayers, most_pages in [(STAFF[-100:], 30), (STAFF[999::1000], 300)]:
    leavers = sorted({*STAFF} - {*stayers})
    for at_once in [len(leavers), 1000, 25, 1]:
        groups = [leavers[at : at + at_once] for at in range(0, len(leavers), at_once)]
        hire = transaction(puts(STAFF, "clerk"), "commit t at 1980-01-01")
        load_and_check([hire, *(transaction(deletes(group)) for group in groups)])
        expect_today(stayers, "clerk", most_pages)
        expect_rows(STAFF, "clerk", "--at", "1980-01-01")

load_and_check([transaction(puts(STAFF, "clerk"), "abort t"), transaction(puts(STAFF[:1], "clerk"))])
expect_today(STAFF[:1], "clerk", 30)

script, employed = [], {1979: []}
for age, year in enumerate(range(1980, 2020)):
    leavers = [key for key in STAFF[2500 * (age - 3) :][:2500] if age >= 3 and not key.endswith("0")]
    employed[year] = sorted({*employed[year - 1], *STAFF[2500 * age :][:2500]} - {*leavers})
    writes = deletes(leavers) + puts(employed[year], f"clerk {year}")
    script.append(transaction(writes, f"commit t at {year}-01-01"))

load_and_check(script)
expect_today(employed[2019], "clerk 2019", 1500)
assert sum(entry.stat().st_size for entry in os.scandir("db")) <= 40_000_000
for year, keys in employed.items():
    expect_rows(keys, f"clerk {year}", "--at", f"{year}-06-30")
