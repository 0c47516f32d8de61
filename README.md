# Counting Codes in Any Stretch

`codes` keeps the topic codes of a consultation's paragraphs in a folder. You can insert, delete
and recode paragraphs, and count, locate and rank topics in any stretch without scanning it.

## Using it
Build it with `stet release -o out/codes`, and put `out` on your PATH.

    $ echo 3 1 4 1 5 9 2 6 5 3 | codes survey load
    $ codes survey insert 3 5
    $ codes survey count 5 --from 2 --to 8
    2
    $ codes survey find 5 3
    10
    $ codes survey top 2
    5 3
    1 2
    $ printf 'delete 1\nrecode 1 4\ntop 2\nlist --to 3\n' | codes survey batch
    5 3, 4 2
    4, 5, 4

A code is a whole number from 0 to 2^63 - 1. Paragraphs are numbered from 1.

| `codes STORE …` | What it does |
|-|-|
| `create`, `load` | Makes a store: an empty one, or one with the codes on standard input |
| `insert POSITION CODE`, `append CODE` | Adds a paragraph |
| `delete POSITION`, `recode POSITION CODE` | Removes a paragraph, or changes its topic |
| `size`, `get POSITION` | Prints the number of paragraphs, or the code of one |
| `count CODE` | Counts a topic |
| `find CODE NTH` | Prints the position of its nth appearance, or `none` |
| `top LIMIT` | Prints the leading topics with their counts, the lower code first in a tie |
| `list` | Prints the codes |
| `batch` | Runs a command from each line of standard input, and saves all their edits or none. Each query's answer takes one line |
| `check` | Reads every page, and prints `ok` or reports damage |

`count`, `find`, `top` and `list` take `--from` and `--to`, the first and last paragraphs of a
stretch. Without them, they cover the whole store.

It exits with 1 if it refuses a request, 2 for a wrong command line, 3 if the store is damaged or a
read or a save fails, and 4 if the work was done but its output was lost. If a save fails, the
store has all of the change or none, so look before you repeat it.

## How it works
- There's a layer for each bit of the codes, which divides the topics in half (src/sequence.stet).
- A layer is a balanced tree of 4 KiB pages. Each has a checksum, and running counts of its bits
  (src/layer.stet, src/branch.stet, src/leaf.stet, src/page.stet).
- An edit changes a path of pages in every layer. They're saved as one entry in `codes.journal`,
  and only then written into `codes.pages` (src/pager.stet). After a crash the journal is part of
  the store, so never delete it, and copy the folder as a whole.
- `top` keeps opening the most populous remaining group of topics (src/leaders.stet).

On a small virtual machine, 100 million paragraphs with 1,000 topics loaded in 10 s, with 1.2 GB of
memory, and took 155 MB on disk. A single count, find, top ten or edit then took 3 to 7 ms, and a
batch ran some 35,000 counts or inserts a second.

## What's proved, and what's tested
**Proved**
- The search's queue always gives out the most populous group that it holds, the one with lower
  codes in a tie, and loses none. That the search fills it with the right groups is only tested.
- Apart from making the folder and locking it, only a commit changes anything on disk.
- A commit saves at most one journal entry, and doesn't touch the file of pages until that's
  durable. It removes the entry only after that file is synced, with no write having failed. What
  the entry holds, and reading it after a crash, are only tested.
- An edit that failed partway through the layers is never committed.
- An edit or a batch of edits succeeds only if it was committed, and it's committed at most once.
  A batch isn't committed if one of its commands failed.

**Only tested**
- Counts, positions and rankings equal those from a plain list: on generated edits with tiny pages,
  and on four million paragraphs with full-sized ones.
- A kill, a power cut or a disk fault leaves an edit in every layer or in none, and loses none that
  was reported as done. Those are simulated at each file operation, and real kills are tried too.
- A count or a find reads only a few pages of each layer, and an insert writes only a few.
- Commands that run at the same time act as if one ran after the other.

**Checked as it runs**
- Each page's checksum and number when it's read, and its counts against its parent's.
- Indexes and arithmetic that the compiler couldn't prove safe.
