"""What the scripts in this folder share. It has no #! line, so it isn't run as one of them."""
import collections
import os
import pathlib
import shutil
import subprocess
import time

PROGRAM = os.environ["PROGRAM"]

# Other tests run beside each one, so a tight limit goes by `processor_seconds`.
Usage = collections.namedtuple("Usage", "seconds processor_seconds memory_bytes")


def run(*arguments):
    """Returns the output of a command, which has to succeed."""
    return subprocess.run([PROGRAM, *arguments], check=True, stdout=subprocess.PIPE, text=True).stdout


def measure(*arguments):
    """Returns what a command took, which has to succeed. It prints to the file `output`."""
    with open("output", "wb") as output:
        started = time.monotonic()
        _, status, usage = os.wait4(subprocess.Popen([PROGRAM, *arguments], stdout=output).pid, 0)
    took = Usage(time.monotonic() - started, usage.ru_utime + usage.ru_stime, usage.ru_maxrss * 1024)
    print(*arguments, f"took {took.seconds:.1f} s and {took.memory_bytes // 1_000_000} MB")
    assert status == 0
    return took


def measured_output():
    return pathlib.Path("output").read_text()


def puts(keys, value):
    return "".join(f"put t {key} {value}\n" for key in keys)


def deletes(keys):
    return "".join(f"delete t {key}\n" for key in keys)


def transaction(writes, ending="commit t"):
    return f"begin t\n{writes}{ending}\n"


def write_script(name, pieces):
    """Writes a piece at a time, since a command's measured memory is never less than its parent's."""
    with open(name, "w") as script:
        script.writelines(pieces)


def load(pieces, *init_options):
    """Makes a new database in `db`, runs a script on it, and returns what that run took."""
    shutil.rmtree("db", ignore_errors=True)
    write_script("script", pieces)
    run("init", "db", *init_options)
    return measure("run", "db", "script")
