#!/usr/bin/env python3
"""Runs forty years of made-up careers through the built program, killing it along the way.

Every answer is compared with a plain log. To try another size, pass the numbers of staff and of
changes a day.
"""
import datetime
import random
import re
import subprocess
import sys
import time

from common import PROGRAM, measure, run, write_script

STAFF, CHANGES_A_DAY = map(int, sys.argv[1:]) if sys.argv[1:] else (10_000, 20)
FIRST_DAY = datetime.date(1980, 1, 1)
DATES = [str(FIRST_DAY + datetime.timedelta(days)) for days in range(14_610)]
JOBS = ["clerk", "driver", "engineer", "nurse", "porter", "teacher"]
rng = random.Random(1)


def made_up_day():
    """Maps each changed key to its new value, or to None if that person leaves."""
    changes = {}
    for _ in range(CHANGES_A_DAY):
        key = f"emp/{rng.randrange(STAFF):07}"
        job = f"{rng.choice(JOBS)}, grade {rng.randint(1, 9)}, salary {rng.randint(9000, 90000)}"
        changes[key] = None if rng.random() < 0.05 else job
    return changes


DAYS = [made_up_day() for _ in DATES]


def statements(first, end):
    for date, changes in zip(DATES[first:end], DAYS[first:end]):
        yield "begin day\n"
        for key, value in changes.items():
            yield f"put day {key} {value}\n" if value else f"delete day {key}\n"
        yield f"commit day at {date}\n"


def query(*arguments):
    """Returns the rows, and the numbers of current and of sealed pages that were visited."""
    *rows, report = run(*arguments).splitlines()
    return rows, *map(int, re.search(r"(\d+) current, (\d+) sealed", report).groups())


def apply(state, changes):
    for key, value in changes.items():
        if value:
            state[key] = value
        else:
            state.pop(key, None)


def rows_of(state):
    return [f"{key}\t{value}" for key, value in sorted(state.items())]


def sealed_bytes():
    size = int(re.search(r"sealed pages: .* (\d+) bytes", run("check", "db")).group(1))
    with open("db/history", "rb") as history:
        return history.read(size)


def load_with_kills():
    """Returns how many days were saved. A pipe makes the program save often."""
    saved, state, sealed = 0, {}, b""
    for _ in range(12):
        write_script("script", statements(saved, saved + 1000))
        feeder = subprocess.Popen(["cat", "script"], stdout=subprocess.PIPE)
        writer = subprocess.Popen([PROGRAM, "run", "db"], stdin=feeder.stdout, stdout=subprocess.PIPE)
        feeder.stdout.close()
        output = writer.stdout.readline()
        time.sleep(rng.random() * 0.05)
        writer.kill()
        reported = saved + (output + writer.stdout.read()).count(b"\n")
        writer.wait()
        feeder.wait()

        # The database has to be at the end of some day, no earlier than the last that was reported.
        rows = query("scan", "db")[0]
        found = dict(row.split("\t") for row in rows)
        while saved < reported or state != found:
            assert saved < len(DAYS), "a kill left a state that was never committed"
            apply(state, DAYS[saved])
            saved += 1

        earlier, sealed = sealed, sealed_bytes()
        assert sealed.startswith(earlier), "a sealed page changed"
    return saved


run("init", "db")
write_script("script", statements(load_with_kills(), len(DAYS)))
measure("run", "db", "script")
totals = run("check", "db")
print(totals)
levels = int(re.search(r"levels: (\d+)", totals).group(1))

state = {}
histories = {f"emp/{rng.randrange(STAFF):07}": [] for _ in range(20)}
for day, (date, changes) in enumerate(zip(DATES, DAYS)):
    for key in histories.keys() & changes.keys():
        if changes[key] or key in state:
            change = f"put\t{changes[key]}" if changes[key] else "delete"
            histories[key].append(f"{date}T00:00:00.000Z\t{change}")
    apply(state, changes)
    if day % 1000 == 0:
        assert query("scan", "db", "--at", date)[0] == rows_of(state), date
        key = rng.choice(list(state))
        rows, current, sealed = query("get", "db", key, "--at", date)
        assert rows == [f"{key}\t{state[key]}"] and current + sealed <= levels, date

for key, versions in histories.items():
    assert query("history", "db", key)[0] == versions, key

# Today's records are read from current pages alone, and those take little more room than they must.
rows, current, sealed = query("scan", "db")
assert rows == rows_of(state) and sealed == 0
assert f"in {current * 4096} bytes" in totals, "a page of small records took more than one block"
assert current * 4096 <= 5 * sum(map(len, rows)), current
