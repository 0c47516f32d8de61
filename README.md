# Counting Codes in Any Stretch

`codes` keeps the topic codes of a consultation's paragraphs in a folder. You can insert, delete
and recode paragraphs, merge topics, and count, locate and rank topics or whole families and
themes of them in any stretch without scanning it.

## Using it
Build it with `stet release -o out/codes`, and put `out` on your PATH.

    $ echo 3 1 4 1 5 9 2 6 5 3 | codes survey load
    $ codes survey insert 3 5
    $ codes survey count 5 --from 2 --to 8
    2
    $ codes survey find 5 3
    10
    $ codes survey top 2
    5 3
    1 2
    $ codes survey top 2 --by 5
    0-4 6
    5-9 5
    $ printf 'delete 1\nrecode 1 4\ntop 2\nlist --to 3\n' | codes survey batch
    5 3, 4 2
    4, 5, 4
    $ codes survey where 1-3,9 --from 5
    6 9
    7 2
    10 3
    $ codes survey merge 1-3,9 2
    3

A code is a whole number from 0 to 2^63 - 1. Paragraphs are numbered from 1.

A family is one word, of codes and ranges joined by commas, as in `100-199,305`. A lone code is one
too. A range includes both ends, and may be of any width. Parts may come in any order and may
overlap, but a paragraph counts once. A backward range, a missing end, an empty part or a number
that isn't a code is a wrong command line. A comma always divides a family, and is never a thousands
separator, so `1,200` is topics 1 and 200.

A theme is a block of WIDTH consecutive codes that starts at a multiple of WIDTH, such as `100-199`
for a width of 100. The last one ends at the highest code, even if that leaves it short. A width is
a whole number from 1 to 2^63 - 1.

| `codes STORE …` | What it does |
|-|-|
| `create`, `load` | Makes a store: an empty one, or one with the codes on standard input. `load` refuses an input that has none |
| `insert POSITION CODE`, `append CODE` | Adds a paragraph |
| `delete POSITION`, `recode POSITION CODE` | Removes a paragraph, or changes its topic |
| `merge FAMILY CODE` | Gives the code to each of the family's paragraphs, as one edit. Once that's saved, it prints how many had another code |
| `size`, `get POSITION` | Prints the number of paragraphs, or the code of one |
| `count FAMILY` | Counts the family's paragraphs |
| `find FAMILY NTH` | Prints the position of the nth of them in the stretch, or `none` |
| `where FAMILY` | Prints a line `POSITION CODE` for each of them, in order of position |
| `top LIMIT` | Prints the leading topics with their counts, the lower code first in a tie. With `--among FAMILY`, it ranks only that family's |
| `top LIMIT --by WIDTH` | Prints a line `LOW-HIGH COUNT` for each leading theme, the lower one first in a tie, and leaves out empty ones. With `--among FAMILY`, it counts only that family's paragraphs, but still names whole themes |
| `list` | Prints the codes |
| `batch` | Runs a command from each line of standard input, and saves all their edits or none. Each query's answer, and each merge's number, takes one line |
| `check` | Reads every page, and prints `ok` or reports damage |

`count`, `find`, `where`, `top`, `list` and `merge` take `--from` and `--to`, the first and last
paragraphs of a stretch. Without them, they cover the whole store. The positions that they print are
in the whole store.

An option that's given twice in one command is a wrong command line, in either spelling (`--from 2`
or `--from=2`) and even with the same value. In a batch, it refuses the batch.

`load` takes codes with any white space between them. It refuses a blank line, or one of only white
space, anywhere before the last code, since every paragraph needs a code. It names the first such
line, and makes no store. Blank lines after the last code are skipped, and so are any in a batch.

Every line of a batch has to end in a line feed, or in CRLF. If the last one doesn't, the batch may
have been cut short, so all of it is refused. Nothing notices a batch that's cut exactly at a line's
end. Nor does anything notice a `load` that's cut short after its first code begins, since `load`
accepts a last line with no ending, as spreadsheets export.

It exits with 1 if it refuses a request, 2 for a wrong command line, 3 if the store is damaged or in
the older format or if a read or a save fails, and 4 if the work was done but its output was lost,
or 141 if that's because its reader went away. If a save fails, the store has all of the change or
none, so look before you repeat it.

Queries run side by side, even in a folder that they can't write. An edit, or a batch with one,
waits for the queries that are already running, and holds back those that start later. No order is
promised among several waiting commands, and they print nothing about it.

To back up a store, copy its whole folder while nothing is editing it. To restore one, put the copy
in the folder's place. Never copy its files into the old folder, where a journal would be taken for
theirs, and the store would be reported as damaged or would act as the journal's version.

A backup has to be a plain copy. While `codes.pages` has another hard link, as after `cp -al` or a
run of a deduplicator, every edit and every batch with one is refused, even if it would change
nothing. Queries and `check` still work in both folders, and edits work again once the other link is
gone. A link that's made while an edit is already writing that file comes too late to be noticed.

To freeze a store, run `chmod a-w survey/*`. If you may not write its `codes.pages` when an edit gets
its turn, the edit, or the batch with one, is refused as write-protected. Queries still work. That
doesn't stop a user who may write any file, as root may. An edit that meets a failure only after it
has reached the journal is still done, with a warning.

### Limits
- Only a line feed ends a line. So a column with only CRs between its lines loads, but a blank in it
  isn't noticed.
- A merge takes about as long as recoding each paragraph that it changes. Merging nearly all of 10
  million paragraphs takes over a minute, and other commands wait for it.
- `list` and `where` slow down with tens of thousands of topics. With 10 million paragraphs whose
  codes mostly differ, `list` takes about 50 s.
- A journal doesn't take the permissions of the file of pages. So someone who may not read
  `codes.pages` may still be able to read a `codes.journal` that a crash has left.

### Stores in the older format
A store that was made before pages had digests is refused, and left untouched. To carry its codes
over, list them with the program that made it, here `old-codes`, and load them as a new store. If
you no longer have that program, build it from commit e325dea. Leave any journal where it is.

    $ old-codes survey list > survey.txt && codes new-survey load < survey.txt

If the old store is empty, use `create` in place of `load`.

## How it works
- There's a layer for each bit of the codes, which divides the topics in half (src/sequence.stet).
- A layer is a balanced tree of 4 KiB pages. Each has a checksum, and running counts of its bits
  (src/layer.stet, src/branch.stet, src/leaf.stet, src/page.stet).
- Whatever points to a page holds a 64-bit digest of it. So the header, on the first page, fixes the
  version of every other one, and a page from another version is noticed as soon as it's read.
- An edit changes a path of pages in every layer. They're saved as one entry in `codes.journal`,
  and only then written into `codes.pages` (src/pager.stet). After a crash the journal is part of
  the store, so never delete it.
- Queries share a lock on the folder, which an edit has to itself. Each command first passes a
  second lock, on one of the store's files, and an edit keeps that one for as long as it waits.
- `top` keeps opening the most populous remaining group of topics (src/leaders.stet). With `--by`, a
  theme that straddles a group's halves goes whole to the one that it starts in, and the search
  stops dividing once a group has just one theme.
- A family's `count` only divides the groups that hold an end of one of its ranges, and its `find`
  keeps halving the stretch by such counts. `where` goes down to each of its topics, and carries
  their paragraphs back up. A merge locates those that have another code in the same way, and then
  recodes them one by one (src/family.stet, src/members.stet).

On a small virtual machine, 100 million paragraphs with 1,000 topics loaded in 10 s, with 1.2 GB of
memory, and took 155 MB on disk. A single count, find, top ten or edit then took 3 to 7 ms, and a
batch ran some 35,000 counts or inserts a second.

On 10 million such paragraphs, a family's count or find took 1 to 2 ms, or 11 ms with 500 separate
parts. A `where` of them all took 1.2 to 1.5 times as long as `list`, and a merge that changed a
million took 6 s.

On 10 million paragraphs with codes spread evenly below 2^24, the top ten themes took 4 ms with a
width of a million, and 1.2 s with a width of 100, where 168,000 themes are nearly tied.

## What's proved, and what's tested
The proofs of answers are about calls that succeed, so they don't rule out a panic or a false report
of damage. To read a module without its proofs, run `stet doc src/sequence.stet --code`.

**Proved, of the answers**

These suppose that the store is sound: its pages, as they're read, hold the layers of some list of
codes (`is_store` in src/sequence.stet). That loads, edits and saves leave it so is only tested.
- `size`, `get`, `count` and `find` answer as that plain list would, for any family, down to the
  text of the answer. So does the number that a merge prints.
- `top` finds that list's leading topics with their counts, among all or a family's, the lower code
  first in a tie.
- `top --by` does the same for themes of any width. Each number is how many of the stretch's
  paragraphs, or of the family's, are in the theme, and its two ends are the right ones.
- The engine behind `list` and `where` gives that list's codes for any stretch, and its positions
  and codes for any family. That those two commands ask it for the stretch and the family that you
  gave is only tested.
- A family has just the codes of its parts. Reading those parts from a word is only tested.

Turning the answers of `top`, `list` and `where` into lines is only tested, and so is putting a
batch's answers on theirs.

**Proved, of the search for leading topics and themes**
- It always opens the most populous group that's left, and never opens one after a smaller one.
- In a sound store, a group's population is the number of the family's paragraphs in its topics, or
  its themes. Opening a group loses none of those, and puts none in two groups.
- A plain `top` looks inside no other group. With `--among` or `--by`, it has to look inside some to
  learn their populations, and how much work that takes is only tested.

**Proved, of the edits**
- Building, editing, splitting or joining a leaf or a branch gives the bits or the children that a
  plain list would have, with running counts to match.
- An accepted edit is made once, with the position and the code that were asked for, or for a merge,
  the family, the code and the stretch.
- In a sound store, a merge recodes each of the family's paragraphs in the stretch that had another
  code, once, and makes no other edit. If there are none, it changes no page and adds no layer.
- An insert or a delete goes through each layer once, and asks for just the change that makes it
  the layer of the edited list, provided that the layers above returned the right counts. It keeps
  each layer's new root. A recoding is a delete and then an insert.
- A load has the codes in the right order for each layer that it builds.
- These proofs stop at a layer's tree. Building it from the codes, carrying an edit up its pages,
  rebalancing it, reusing freed pages and adding layers for a longer code are only tested.

**Proved, of the work that's done**
- A count or a find of a lone code looks up at most two running counts per layer, and the find
  then searches for at most one bit per layer.
- A family's count looks up at most four running counts per layer for each range, however wide.
- Only `list` and `get` read out the bits of a stretch, and only `check` checks a whole layer.
- These limits don't cover every way to read a layer, or the pages that one lookup reads. So it's
  only tested that a query never scans its stretch, and how much work `where` and `merge` do.

**Proved, of the files and the exit codes**
- Apart from locks, and making and syncing the folder, only a commit changes anything on disk.
- A store is locked before it's read, and only readers share the lock. `create` and `load` only go
  on if they find neither a file of pages nor a journal, once they have the lock to themselves.
  Files are only reached through an open folder, and never by a path. That it's the folder that was
  locked, and that the lock is kept to the end, are only tested.
- A page that's read from the file through a pointer is only accepted if it has that pointer's
  digest. That a commit leaves the right digests, and that they keep versions apart, are only
  tested.
- A commit saves at most one journal entry, and doesn't touch the file of pages until that's
  durable. It removes the entry only after that file is synced, with no write having failed. That
  the entry holds every changed page, that each is then written to its place in the file, and that
  the entry is read after a crash, are only tested.
- A commit only writes to a file of pages once it has seen that the file has no other hard link.
  That an edit is refused for such a link, or for write protection, is only tested.
- An edit that failed partway through the layers is never committed.
- A `create`, a `load`, an edit or a batch of edits succeeds only if it was committed. An edit or a
  batch is committed at most once, and a batch only after each of its commands has succeeded, once
  and in its turn.
- The request that's run is the one on the command line, and a load is given the codes that were
  read. After an exit with 0, just that request's answer was printed.
- A load only begins a store if it has read some codes.
- An open store refuses an edit or a query just if a position is out of range, and then it's
  unchanged.
- After an exit with 1 or 2, no commit was even begun. If the work was done but its output couldn't
  be written, the code is 4 or 141.

**Only tested**
- Loads, edits, commits and restarts leave a sound store with the right codes: on generated edits
  with tiny pages and tiny caches. Answers are compared with a plain list's there, on four million
  paragraphs with full-sized pages, and on a store that's larger than the 64 MiB cache.
- A kill, a power cut or a disk fault leaves an edit in every layer or in none, and loses none that
  was reported as done. Those are simulated at each file operation, and real kills are tried too.
- A change that a command has seen after a kill or a failed save outlasts a power cut.
- If another store takes the folder's name during an edit, just one of the two is edited.
- Each query and edit, alone or in a batch, reads and writes only a few paths of pages. `top` is
  measured where one topic or theme is well ahead, since it has to open more groups in a close race.
  A family's `find` takes a few each time that it halves the stretch, and `where` and `merge` a few
  for each paragraph that they print or change.
- Families' answers and merges agree with a plain list on three million paragraphs too, where a
  `where` of them all takes less than four times as long as `list`.
- Themes agree with a plain list on two million paragraphs of nearly as many topics. Ranking wide
  themes there, or finding a narrow one that's well ahead, takes under a twentieth of `list`'s time.
- A page that's garbled, zeroed or in the wrong place is reported, and so is a damaged journal or a
  file of the wrong size.
- However pages and journals from different versions are mixed, all the answers are those of one
  version, or else damage is reported. That's tried on generated histories, which may fork.
- A store in the older format is refused as older and left as it is, with or without a journal.
- Commands that run at the same time act as if one ran after the other.
- A waiting edit holds back later queries until it's done or killed, and no wait prints anything.
- An edit in one folder never changes another's store, and a write-protected one isn't edited.
  That's tried on generated histories of two folders, and with a link made at each file operation of
  an edit.
- Reading the command line, a batch's lines and the codes for `load`. That includes refusing a
  repeated option, a batch that's cut in a line, and a blank line before a code.

**Checked as it runs**
- Each page's checksum and number when it's read, and its digest and counts against its parent's.
- Indexes and arithmetic that the compiler couldn't prove safe.
