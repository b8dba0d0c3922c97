#!/usr/bin/env python3
"""Seals more quiet pages than one batch holds, in limited memory, and then again with a kill.

To try another size, pass the number of staff.
"""
import hashlib
import itertools
import os
import re
import shutil
import subprocess
import sys
import time

from common import PROGRAM, load, measure, measured_output, puts, run, transaction, write_script

STAFF = range(int(sys.argv[1]) if sys.argv[1:] else 300_000)
QUERIES = [["scan"], ["scan", "--at", "1990-01-01"], ["changes"]]

# One batch, and the indexes, which a writer keeps in memory.
MAX_BYTES = 90_000_000 + 40 * len(STAFF)


def rows():
    """A digest of what the queries print, apart from the pages that they visit."""
    digest = hashlib.sha256()
    for command, *options in QUERIES:
        with subprocess.Popen([PROGRAM, command, "db", *options], stdout=subprocess.PIPE) as query:
            for line in query.stdout:
                digest.update(line.split(b"; ")[0] if b" visited: " in line else line)
        assert query.returncode == 0
    return digest.digest()


def leaves():
    """The numbers of current and of sealed leaves, in a database that passes `check`."""
    return [int(count) for count in re.findall(r"pages: (\d+) lea", run("check", "db"))]


def put_all(value, date):
    for first in STAFF[::1000]:
        keys = (f"emp/{n:07}" for n in STAFF[first:][:1000])
        yield transaction(puts(keys, value), f"commit t at {date}")


# Staff are hired in order, which leaves each page half full, so their retirement fills none.
load(itertools.chain(put_all("pay " * 50, "1990-01-01"), put_all("pension " * 12, "1991-01-01")))
write_script("seal", ["seal\n"])
before, (current, sealed) = rows(), leaves()
assert sealed == 0

shutil.copytree("db", "backup")
assert measure("run", "db", "seal").memory_bytes <= MAX_BYTES
assert measured_output() == f"{current} leaves sealed\n"
assert leaves() == [current, current] and rows() == before

shutil.rmtree("db")
os.rename("backup", "db")
head = os.stat("db/head").st_ino
writer = subprocess.Popen([PROGRAM, "run", "db", "seal"], stdout=subprocess.DEVNULL)
while os.stat("db/head").st_ino == head and writer.poll() is None:
    time.sleep(0.001)
writer.kill()
writer.wait()
done = leaves()[1]
print(f"{done} were sealed before the kill")
assert done > 0 and rows() == before
assert run("run", "db", "seal") == f"{current - done} leaves sealed\n"
