#!/usr/bin/env python3
"""Seals more quiet pages than one batch holds, in limited memory, and then again with a kill.

To try another size, pass the number of staff.
"""
import hashlib
import os
import re
import shutil
import subprocess
import sys
import time

PROGRAM = os.environ["PROGRAM"]
STAFF = range(int(sys.argv[1]) if sys.argv[1:] else 300_000)
QUERIES = [["scan"], ["scan", "--at", "1990-01-01"], ["changes"]]

# One batch, and the indexes, which a writer keeps in memory.
MAX_BYTES = 90_000_000 + 40 * len(STAFF)


def run(*arguments):
    return subprocess.run([PROGRAM, *arguments], check=True, stdout=subprocess.PIPE, text=True).stdout


def rows():
    """A digest of what the queries print, apart from the pages that they visit."""
    digest = hashlib.sha256()
    for command, *options in QUERIES:
        with subprocess.Popen([PROGRAM, command, "db", *options], stdout=subprocess.PIPE) as query:
            for line in query.stdout:
                digest.update(line.split(b"; ")[0] if b" visited: " in line else line)
        assert query.returncode == 0
    return digest.digest()


def leaves():
    """The numbers of current and of sealed leaves, in a database that passes `check`."""
    return [int(count) for count in re.findall(r"pages: (\d+) lea", run("check", "db"))]


# Staff are hired in order, which leaves each page half full, so their retirement fills none.
with open("script", "w") as script:
    for first in STAFF[::1000]:
        puts = "".join(f"put t emp/{n:07} {'pay ' * 50}\n" for n in STAFF[first:][:1000])
        script.write(f"begin t\n{puts}commit t at 1990-01-01\n")
    for first in STAFF[::1000]:
        puts = "".join(f"put t emp/{n:07} {'pension ' * 12}\n" for n in STAFF[first:][:1000])
        script.write(f"begin t\n{puts}commit t at 1991-01-01\n")
with open("seal", "w") as script:
    script.write("seal\n")

run("init", "db")
run("run", "db", "script")
before, (current, sealed) = rows(), leaves()
assert sealed == 0

shutil.copytree("db", "backup")
started = time.monotonic()
writer = subprocess.Popen([PROGRAM, "run", "db", "seal"], stdout=subprocess.PIPE, text=True)
_, status, usage = os.wait4(writer.pid, 0)
output, memory = writer.stdout.read(), usage.ru_maxrss * 1024
print(f"{output.strip()} in {time.monotonic() - started:.1f} s and {memory // 1_000_000} MB")
assert status == 0 and output == f"{current} leaves sealed\n" and memory <= MAX_BYTES
assert leaves() == [current, current] and rows() == before

shutil.rmtree("db")
os.rename("backup", "db")
head = os.stat("db/head").st_ino
writer = subprocess.Popen([PROGRAM, "run", "db", "seal"], stdout=subprocess.DEVNULL)
while os.stat("db/head").st_ino == head and writer.poll() is None:
    time.sleep(0.001)
writer.kill()
writer.wait()
done = leaves()[1]
print(f"{done} were sealed before the kill")
assert done > 0 and rows() == before
assert run("run", "db", "seal") == f"{current - done} leaves sealed\n"
