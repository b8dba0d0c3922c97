#!/usr/bin/env python3
"""Hires 100,000 staff, lets most of them go, and counts the pages that a scan of today visits."""
import os
import re
import shutil
import subprocess

PROGRAM = os.environ["PROGRAM"]
STAFF = range(1, 100_001)


def run(*arguments):
    return subprocess.run([PROGRAM, *arguments], check=True, stdout=subprocess.PIPE, text=True).stdout


def puts(numbers, value="clerk"):
    return "".join(f"put t emp/{n:06} {value}\n" for n in numbers)


def deletes(numbers):
    return "".join(f"delete t emp/{n:06}\n" for n in numbers)


def transaction(writes, ending="commit t"):
    return f"begin t\n{writes}{ending}\n"


def load(script):
    shutil.rmtree("db", ignore_errors=True)
    with open("script", "w") as file:
        file.write(script)
    run("init", "db")
    run("run", "db", "script")
    run("check", "db")


def expect_rows(numbers, value, *options):
    """Returns the scan's last line."""
    *rows, report = run("scan", "db", *options).splitlines()
    assert rows == [f"emp/{n:06}\t{value}" for n in numbers], options
    return report


def expect_today(numbers, value, most_pages):
    report = expect_rows(numbers, value)
    assert int(re.search(r"(\d+) current, 0 sealed", report).group(1)) <= most_pages, report


for stayers, most_pages in [(STAFF[-100:], 30), (STAFF[999::1000], 300)]:
    leavers = [n for n in STAFF if n not in stayers]
    for at_once in [len(leavers), 1000, 25, 1]:
        groups = [leavers[at : at + at_once] for at in range(0, len(leavers), at_once)]
        hire = transaction(puts(STAFF), "commit t at 1980-01-01")
        load(hire + "".join(transaction(deletes(group)) for group in groups))
        expect_today(stayers, "clerk", most_pages)
        expect_rows(STAFF, "clerk", "--at", "1980-01-01")

load(transaction(puts(STAFF), "abort t") + transaction(puts([1])))
expect_today([1], "clerk", 30)

script, employed = "", {1979: []}
for age, year in enumerate(range(1980, 2020)):
    leavers = [n for n in STAFF[2500 * (age - 3) :][:2500] if age >= 3 and n % 10]
    employed[year] = sorted({*employed[year - 1], *STAFF[2500 * age :][:2500]} - {*leavers})
    writes = deletes(leavers) + puts(employed[year], f"clerk {year}")
    script += transaction(writes, f"commit t at {year}-01-01")

load(script)
expect_today(employed[2019], "clerk 2019", 1500)
assert sum(entry.stat().st_size for entry in os.scandir("db")) <= 40_000_000
for year, numbers in employed.items():
    expect_rows(numbers, f"clerk {year}", "--at", f"{year}-06-30")
