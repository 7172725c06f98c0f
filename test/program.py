"""Runs the built program, for the scripts in this folder. It has no #! line, so it isn't one."""
import os
import subprocess
import time

PROGRAM = os.environ["PROGRAM"]


def run(*arguments, script=""):
    """Returns what the program prints. It has to succeed, and within two minutes."""
    return subprocess.check_output([PROGRAM, *arguments], input=script, text=True, timeout=120)


def timed_run(title, *arguments, lines=()):
    """Like `run`, for a script that's given as lines, and prints how long it took."""
    script = "\n".join(lines)
    start = time.monotonic()
    output = run(*arguments, script=script)
    print(f"{title}: {time.monotonic() - start:.1f} s")
    return output
