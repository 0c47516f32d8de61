#!/usr/bin/env python3
# Kills the built program at random moments of an edit, and then runs several editors at once.
import os
import random
import subprocess
import time

rng = random.Random(1)
codes = [os.environ["PROGRAM"], "store"]


def run(command, text=""):
    done = subprocess.run(
        codes + [command], input=text, stdout=subprocess.PIPE, text=True, check=True
    )
    return done.stdout.split()


def stored():
    assert run("check") == ["ok"]
    return [int(word) for word in run("list")]


plain = [rng.randrange(1000) for _ in range(70_000)]
run("load", " ".join(map(str, plain)))

started = time.monotonic()
subprocess.run(codes + ["recode", "1", str(plain[0])], check=True)
edit_seconds = time.monotonic() - started

for _ in range(150):
    at, code = rng.randrange(len(plain)), rng.randrange(1000)
    edited = plain[:at] + [code] + plain[at:]
    editor = subprocess.Popen(codes + ["insert", str(at + 1), str(code)])
    time.sleep(rng.uniform(0, edit_seconds))
    editor.kill()
    exit_code = editor.wait()
    found = stored()
    assert exit_code in (0, -9)
    assert found == edited or (found == plain and exit_code != 0)
    plain = found

editors = [subprocess.Popen(codes + ["append", str(code)]) for code in range(2000, 2020)]
assert all(editor.wait() == 0 for editor in editors)
found = stored()
assert found[:-20] == plain and sorted(found[-20:]) == list(range(2000, 2020))
assert os.listdir("store") == ["codes.pages"]
