#!/usr/bin/env python3
"""Writes with each size of page, and holds the largest to about the time of the default."""
import random

from common import deletes, load, puts, run, transaction

STAFF = [f"emp/{n:06}" for n in range(20_000)]
DEFAULT, LARGEST = 4096, 1_048_576


def pay(keys, month, ending="commit t"):
    return transaction(puts(keys, f"pay {month}"), ending)


def seconds_to_run(script, page_size, versions):
    took = load([script], "--page-size", str(page_size))
    assert f"\nversions: {versions}\n" in run("check", "db")
    return took.processor_seconds


five_years = "".join(pay(STAFF, month) for month in range(1, 61))
for page_size in [DEFAULT, 65_536, LARGEST]:
    seconds = seconds_to_run(five_years, page_size, 1_200_000)
    print(f"five years took {seconds:.1f} s with pages of {page_size} bytes")
    assert seconds <= 15

# However the writes come, none may take a step for each record or version in its page.
MONTHS = range(12)
shuffled = random.Random(1).sample(STAFF, len(STAFF))
leave = transaction(deletes(STAFF))
review = transaction("".join(f"get {key} in t\nput t {key} pay\n" for key in STAFF))
for name, pieces, versions in [
    ("descending keys", (pay(STAFF[::-1], month) for month in MONTHS), 240_000),
    ("shuffled keys", (pay(shuffled, month) for month in MONTHS), 240_000),
    ("a commit for each put", (pay([key], month) for month in MONTHS for key in shuffled), 240_000),
    ("one busy record", (pay(STAFF[:1], day) for day in range(240_000)), 240_000),
    ("aborts", (pay(STAFF, month, "abort t") for month in MONTHS), 0),
    ("deletes", (pay(STAFF, month) + leave for month in MONTHS), 480_000),
    ("a read before each put", (review for _ in MONTHS), 240_000),
]:
    script = "".join(pieces)
    default, largest = (seconds_to_run(script, size, versions) for size in [DEFAULT, LARGEST])
    print(f"{name}: {default:.1f} s, and {largest:.1f} s with the largest pages")
    assert largest <= 6 * default + 1
