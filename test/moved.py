#!/usr/bin/env python3
"""Gives a folder's name to another while the built program is using it."""
import os
import shutil
import subprocess
import tempfile
from pathlib import Path

from program import PROGRAM, run


def add(number):
    return f"a begin\na add {number} parcel {number} open\na commit\n"


def read_until_committed(process):
    assert any(line.endswith("-> committed\n") for line in process.stdout)


def files_in(folder):
    return {path.name: path.read_bytes() for path in Path(folder).iterdir()}


def start_with_paused_output():
    """A large commit makes a compaction due, which has to wait until Bob's answer has been read."""
    adds = "".join(f"a add {n} parcel {n} open {'x' * 1000}\n" for n in range(1, 1101))
    Path("script").write_text(f"a begin\n{adds}bob begin\nbob search cases 0..9999\na commit\n")
    process = subprocess.Popen([PROGRAM, "run", "db", "script"], stdout=subprocess.PIPE, text=True)
    read_until_committed(process)
    return process, 1100


def start_idle():
    process = subprocess.Popen(
        [PROGRAM, "run", "db"], stdin=subprocess.PIPE, stdout=subprocess.PIPE, text=True
    )
    process.stdin.write(add(1))
    process.stdin.flush()
    read_until_committed(process)
    return process, 1


def check(start, is_link, successor):
    if is_link:
        os.mkdir("archive")
        os.symlink("archive", "db")
    run("run", "db", script=add(5000))
    shutil.copytree("db", "backup")
    process, added = start()

    if is_link:
        os.mkdir("other")
        os.remove("db")
        os.symlink("other", "db")
    else:
        os.rename("db", "archive")
        os.mkdir("db")

    expected = ""
    if successor == "a new database":
        run("run", "db", script=add(0))
        expected = "case 0 parcel 0 open\n"
    elif successor == "a backup":
        shutil.copytree("backup", "db", dirs_exist_ok=True)
        expected = "case 5000 parcel 5000 open\n"

    before = files_in("db")
    process.communicate()
    assert files_in("db") == before, "the other folder was changed"
    assert process.returncode == 0
    run("run", "db")
    assert run("list", "db") == expected
    assert run("list", "archive").count("\n") == 1 + added


top = os.getcwd()
for start in [start_with_paused_output, start_idle]:
    for is_link in [False, True]:
        for successor in ["a new database", "a backup", "an empty folder"]:
            print(f"{start.__name__}, {'a link' if is_link else 'a folder'}, then {successor}")
            os.chdir(tempfile.mkdtemp(dir=top))
            check(start, is_link, successor)
