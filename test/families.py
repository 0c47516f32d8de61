#!/usr/bin/env python3
# Compares the built program's families with a plain list, on three million paragraphs with
# full-sized pages. It also sees that `where` keeps up with `list`, and doesn't scan.
import collections
import random

from program import as_lines, run, seconds

MOST = 2**63 - 1
rng = random.Random(1)


def word(parts):
    return ",".join(f"{first}-{last}" for first, last in parts)


def places(parts, start, end):
    codes = {code for code in set(plain) if any(first <= code <= last for first, last in parts)}
    return [at for at in range(start, end) if plain[at] in codes]


def compare(parts, start, end):
    family, within = word(parts), f"--from {start + 1} --to {end}"
    found = places(parts, start, end)
    counts = collections.Counter(plain[at] for at in found)
    ranking = sorted(counts, key=lambda code: (-counts[code], code))
    nths = [1, len(found) // 3 + 1, len(found), len(found) + 1]
    queries = [f"count {family}", f"where {family}", f"top 5 --among {family}"]
    queries += [f"find {family} {nth}" for nth in nths]
    assert run("batch", text=as_lines(f"{query} {within}" for query in queries)) == [
        str(len(found)),
        ", ".join(f"{at + 1} {plain[at]}" for at in found),
        ", ".join(f"{code} {counts[code]}" for code in ranking[:5]),
        *(str(found[nth - 1] + 1) if nth <= len(found) else "none" for nth in nths),
    ]


def merge(parts, code, start, end):
    changed = [at for at in places(parts, start, end) if plain[at] != code]
    answer = run("merge", word(parts), str(code), "--from", str(start + 1), "--to", str(end))
    assert answer == [str(len(changed))]
    for at in changed:
        plain[at] = code


size = 3_000_000
plain = rng.choices(range(1, 1000), k=size)
for at in rng.sample(range(size), 20):
    plain[at] = 1000 + at % 3
run("load", text=" ".join(map(str, plain)))

common, rare = [(305, 305), (100, 199)], [(1000, MOST)]
compare(common, 0, size)
compare(rare, 0, size)
compare([(1, 1001)], 123_456, 1_500_000)
compare([(code, code) for code in range(1, 1000, 2)], 2_000_000, size - 1)

listing = seconds("list", best_of=3)
assert seconds("where", "1-1002", best_of=3) < 4 * listing
assert seconds("where", word(rare), best_of=3) < listing / 4

merge(common, 110, 500_000, 2_500_000)
merge([(0, 50)], MOST, 2_400_000, 2_600_000)
assert run("check") == ["ok"]
assert run("list") == [str(code) for code in plain]
compare(common + rare, 2_000_000, size)
