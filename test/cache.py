#!/usr/bin/env python3
# Compares the built program with a plain list, on a store that's larger than its cache of pages.
# Each `check` reads every page, so the commands around it meet pages that have been dropped.
import collections
import os
import random

from program import as_lines, run

CACHE_BYTES = 64 << 20
rng = random.Random(1)

# Codes of 63 bits make the most layers, and so the most pages for the fewest paragraphs.
book = [str(rng.getrandbits(63)) for _ in range(12)]
plain = rng.choices(book, k=8_000_000)
run("load", text=as_lines(plain))
assert os.path.getsize("store/codes.pages") > CACHE_BYTES * 1.1

places = rng.sample(range(len(plain) - 5000), 10)
commands, expected = [], []


def ask():
    for first in places:
        stretch, code = plain[first:first + 4000], rng.choice(book)
        within = f"--from {first + 1} --to {first + 4000}"
        found = [first + at + 1 for at, each in enumerate(stretch) if each == code]
        counts = collections.Counter(stretch)
        ranking = sorted(counts, key=lambda each: (-counts[each], int(each)))
        commands.extend([
            f"count {code} {within}", f"find {code} 100 {within}", f"top 3 {within}",
            f"list --from {first + 1} --to {first + 20}",
        ])
        expected.extend([
            str(len(found)), str(found[99]),
            ", ".join(f"{each} {counts[each]}" for each in ranking[:3]), ", ".join(stretch[:20]),
        ])
    commands.append("check")
    expected.append("ok")


def edit():
    for first in places:
        added, recoded = rng.choices(book, k=2)
        commands.extend([
            f"insert {first + 3} {added}", f"recode {first + 6} {recoded}", f"delete {first + 9}",
        ])
        plain.insert(first + 2, added)
        plain[first + 5] = recoded
        del plain[first + 8]


for steps in ([ask, edit, ask, edit, ask], [ask]):
    commands.clear()
    expected.clear()
    for step in steps:
        step()
    assert run("batch", text=as_lines(commands)) == expected
