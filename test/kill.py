#!/usr/bin/env python3
# Kills the built program at random moments of an edit, and then runs several editors at once.
import os
import random
import subprocess
import time

from program import command_line, run

rng = random.Random(1)


def stored():
    assert run("check") == ["ok"]
    return [int(line) for line in run("list")]


plain = [rng.randrange(1000) for _ in range(70_000)]
run("load", text=" ".join(map(str, plain)))

started = time.monotonic()
run("recode", "1", str(plain[0]))
edit_seconds = time.monotonic() - started

for _ in range(150):
    at, code = rng.randrange(len(plain)), rng.randrange(1000)
    edited = plain[:at] + [code] + plain[at:]
    editor = subprocess.Popen(command_line("insert", str(at + 1), str(code)))
    time.sleep(rng.uniform(0, edit_seconds))
    editor.kill()
    exit_code = editor.wait()
    found = stored()
    assert exit_code in (0, -9)
    assert found == edited or (found == plain and exit_code != 0)
    plain = found

editors = [subprocess.Popen(command_line("append", str(code))) for code in range(2000, 2020)]
assert all(editor.wait() == 0 for editor in editors)
found = stored()
assert found[:-20] == plain and sorted(found[-20:]) == list(range(2000, 2020))
assert os.listdir("store") == ["codes.pages"]
