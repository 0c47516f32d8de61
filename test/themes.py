#!/usr/bin/env python3
# Compares the built program's themes with a plain list, on two million paragraphs that nearly all
# have different topics. It also sees that `top --by` visits neither every topic nor every theme.
import collections
import random

from program import as_lines, run, seconds

MOST = 2**63 - 1
rng = random.Random(1)


def ranking(codes, width):
    counts = collections.Counter(code // width * width for code in codes)
    lows = sorted(counts, key=lambda low: (-counts[low], low))[:20]
    return [f"{low}-{min(low + width - 1, MOST)} {counts[low]}" for low in lows]


def compare(width, start, end):
    top = ["top", "20", "--by", str(width), "--from", str(start + 1), "--to", str(end)]
    codes = plain[start:end]
    assert run(*top) == ranking(codes, width)
    members = [code for code in codes if 1234 <= code <= 2**23 or code >= 9_876_543]
    assert run(*top, "--among", f"1234-{2**23},9876543-{MOST}") == ranking(members, width)


# One small theme is well ahead, and straddles the first layer's halves.
size = 2_000_000
plain = [rng.getrandbits(24) for _ in range(size)]
for at in rng.sample(range(size), size // 20):
    plain[at] = 2**23 + rng.randrange(-8, 2)
run("load", text=" ".join(map(str, plain)))

for width in (1000, 2**16, 1_000_000, MOST):
    compare(width, 0, size)
for width in (1, 3, 10):
    compare(width, 1_234_567, 1_300_000)

listing = seconds("list")
assert seconds("top", "20", "--by", "1000000") < listing / 20
assert seconds("top", "1", "--by", "10") < listing / 20

# Now there are 63 layers.
added = [MOST - rng.getrandbits(rng.randrange(64)) for _ in range(2000)]
run("batch", text=as_lines(f"append {code}" for code in added))
plain += added
for width in (1, 1000, 10**18, 2**62 + 1, MOST - 1, MOST):
    compare(width, size - 2000, len(plain))
