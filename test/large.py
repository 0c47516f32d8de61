#!/usr/bin/env python3
# Compares the built program with a plain list, on three and four million paragraphs. The edits are
# enough to split and join full-sized pages, and to make the smaller store's trees taller.
import collections
import random
import shutil

from program import as_lines, run

rng = random.Random(1)


def draw(count):
    return rng.choices(range(20), weights=range(20, 0, -1), k=count)


def compare(plain):
    assert run("check") == ["ok"]
    assert run("list") == [str(code) for code in plain]
    queries, expected = [], []
    for _ in range(10):
        first = rng.randrange(len(plain))
        stretch = plain[first:first + rng.choice([50, 5000, 500_000, len(plain)])]
        within = f"--from {first + 1} --to {first + len(stretch)}"
        code = rng.randrange(21)
        places = [first + at + 1 for at, each in enumerate(stretch) if each == code]
        ranking = sorted(collections.Counter(stretch).items(), key=lambda row: (-row[1], row[0]))
        queries += [f"count {code} {within}", f"find {code} 100 {within}", f"top 5 {within}"]
        expected += [
            str(len(places)),
            str(places[99]) if len(places) >= 100 else "none",
            ", ".join(f"{code} {count}" for code, count in ranking[:5]),
        ]
    assert run("batch", text=as_lines(queries)) == expected


for size in (3_000_000, 4_000_000):
    plain = draw(size)
    run("load", text=as_lines(plain))
    compare(plain)

    added = draw(400_000)
    edits = [f"insert {1_000_001 + offset} {code}" for offset, code in enumerate(added)]
    plain[1_000_000:1_000_000] = added
    for _ in range(2000):
        at, code = rng.randrange(len(plain)), rng.randrange(40)
        edits.append(f"recode {at + 1} {code}")
        plain[at] = code
    run("batch", text=as_lines(edits))
    compare(plain)

    run("batch", text="delete 2000001\n" * 300_000)
    del plain[2_000_000:2_300_000]
    compare(plain)
    shutil.rmtree("store")
