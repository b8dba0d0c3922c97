#!/usr/bin/env python3
"""Hires many staff beside one long record, which mustn't cost each of them space or time."""
import os
import re
import shutil
import subprocess

PROGRAM = os.environ["PROGRAM"]


def run(*arguments):
    return subprocess.run([PROGRAM, *arguments], check=True, stdout=subprocess.PIPE, text=True).stdout


def transaction(keys, value, year):
    puts = "".join(f"put t {key} {value}\n" for key in keys)
    return f"begin t\n{puts}commit t at {year}-01-01\n"


def load(script):
    shutil.rmtree("db", ignore_errors=True)
    with open("script", "w") as file:
        file.write(script)
    run("init", "db")
    run("run", "db", "script")


def expect_quick(arguments, most_seconds):
    """Returns the output. It goes by processor time, since other tests run beside this one."""
    with open("output", "w+b") as output:
        _, status, usage = os.wait4(subprocess.Popen([PROGRAM, *arguments], stdout=output).pid, 0)
        seconds = usage.ru_utime + usage.ru_stime
        print(*arguments, f"took {seconds:.1f} s")
        assert status == 0 and seconds <= most_seconds
        output.seek(0)
        return output.read().decode()


staff = [f"emp/{n:06}" for n in range(1, 200_001)]
for size in [5000, 4000, 2500]:
    load(transaction(["about"], "x" * size, 1980) + transaction(reversed(staff), "clerk", 1990))
    *rows, report = run("scan", "db").splitlines()
    file_size = os.path.getsize("db/current")
    print(f"beside {size} bytes: {file_size} bytes, and {report}")
    assert rows == ["about\t" + "x" * size] + [f"{key}\tclerk" for key in staff]
    assert file_size <= 25_000_000 and int(re.search(r"(\d+) pages visited", report).group(1)) <= 4500
    run("check", "db")

staff, handbook = [f"emp/{n:07}" for n in range(1, 1_000_001)], "x" * 5_000_000
editions = [transaction(["handbook"], handbook, year) for year in [1980, 1981]]
load("".join(editions) + transaction(staff, "clerk", 1990))
scanned = expect_quick(["scan", "db", "--at", "1980-06-01"], 1)
assert scanned.startswith(f"handbook\t{handbook}\n# 1 record; ") and scanned.endswith(" 1 sealed\n")
assert expect_quick(["check", "db"], 3).startswith("records: 1000001\nversions: 1000002\n")
assert expect_quick(["changes", "db"], 3).splitlines()[:-1] == [
    *(f"1990-01-01T00:00:00.000Z\t{key}\tadded\tclerk" for key in staff),
    f"1980-01-01T00:00:00.000Z\thandbook\tadded\t{handbook}",
    f"1981-01-01T00:00:00.000Z\thandbook\tchanged\t{handbook}",
    "# 0 at start; 1000001 added, 1 changed, 0 deleted; 1000001 at end",
]
