#!/usr/bin/env python3
"""Hires many staff beside one long record, which mustn't cost each of them space or time."""
import os
import re
import shutil
import subprocess

PROGRAM = os.environ["PROGRAM"]


def run(*arguments):
    return subprocess.run([PROGRAM, *arguments], check=True, stdout=subprocess.PIPE, text=True).stdout


def transaction(keys, value, year):
    puts = "".join(f"put t {key} {value}\n" for key in keys)
    return f"begin t\n{puts}commit t at {year}-01-01\n"


def load(script):
    shutil.rmtree("db", ignore_errors=True)
    with open("script", "w") as file:
        file.write(script)
    run("init", "db")
    run("run", "db", "script")


staff = [f"emp/{n:06}" for n in range(1, 200_001)]
for size in [5000, 4000, 2500]:
    load(transaction(["about"], "x" * size, 1980) + transaction(reversed(staff), "clerk", 1990))
    *rows, report = run("scan", "db").splitlines()
    file_size = os.path.getsize("db/current")
    print(f"beside {size} bytes: {file_size} bytes, and {report}")
    assert rows == ["about\t" + "x" * size] + [f"{key}\tclerk" for key in staff]
    assert file_size <= 25_000_000 and int(re.search(r"(\d+) pages visited", report).group(1)) <= 4500
    run("check", "db")
