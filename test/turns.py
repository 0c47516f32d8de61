#!/usr/bin/env python3
# Tries the built program's turns with real locks. The script stands in for a long query, by
# holding the lock that one would.
import fcntl
import os
import subprocess
import time

from program import command_line, run

started = []


def start(*command):
    started.append(subprocess.Popen(
        command_line(*command), stdout=subprocess.PIPE, stderr=subprocess.PIPE, text=True
    ))
    return started[-1]


def answer_of(process):
    output, errors = process.communicate(timeout=30)
    assert (process.returncode, errors) == (0, "")
    return output


def is_held_back(process, seconds):
    try:
        process.wait(seconds)
        return False
    except subprocess.TimeoutExpired:
        return True


# Queries get through until the edit has begun to wait.
def first_query_held_back():
    for _ in range(100):
        time.sleep(0.1)
        query = start("size")
        if is_held_back(query, 1):
            return query
        assert answer_of(query) == "3\n"
    raise AssertionError("the edit never held a query back")


run("load", text="1 2 3")
running = os.open("store", os.O_RDONLY)
fcntl.flock(running, fcntl.LOCK_SH)
try:
    killed = start("append", "4")
    query = first_query_held_back()
    killed.kill()
    killed.wait()
    assert answer_of(query) == "3\n"

    editor = start("append", "5")
    query = first_query_held_back()
    assert is_held_back(query, 11)  # A wait with no end would have complained by now.
    os.close(running)
    assert answer_of(editor) == "" and answer_of(query) == "4\n"
    assert os.listdir("store") == ["codes.pages"]
finally:
    for process in started:
        process.kill()
