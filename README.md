# Counting Codes in Any Stretch

Analysts give every paragraph of a public consultation a topic code, and then keep revising their
work. `codes` is a command that keeps those codes in a folder, which is called a store. It tells you
how often a topic appears in any stretch of paragraphs, where it appears, and which topics lead
there, without scanning the stretch. You can insert, delete and recode paragraphs at any time.

## Getting started
Build the program, and put it on your PATH.

    stet release -o out/codes
    export PATH="$PWD/out:$PATH"

Then, in an empty folder, load the codes of ten paragraphs into a new store called `survey`, and
insert another that becomes paragraph 3 and has topic 5.

    $ echo 3 1 4 1 5 9 2 6 5 3 | codes survey load
    $ codes survey insert 3 5

Topic 5 now appears twice in paragraphs 2 to 8, and its third appearance is paragraph 10. It leads
with three paragraphs in all, ahead of topic 1 with two.

    $ codes survey count 5 --from 2 --to 8
    2
    $ codes survey find 5 3
    10
    $ codes survey top 2
    5 3
    1 2

You can also work with many topics at once. These commands rank the topics in blocks of five, locate
topics 1 to 3 and 9 from paragraph 5 on, and then merge those topics into topic 2.

    $ codes survey top 2 --by 5
    0-4 6
    5-9 5
    $ codes survey where 1-3,9 --from 5
    5 1
    7 9
    8 2
    11 3
    $ codes survey merge 1-3,9 2
    5

A batch runs several commands, and saves all of their edits or none.

    $ printf 'delete 1\nrecode 1 4\ntop 2\nlist --to 3\n' | codes survey batch
    2 4, 5 3
    4, 5, 4

## Commands
A code is a whole number from 0 to 2^63 - 1. Paragraphs are numbered from 1.

A family is one word, of codes and ranges joined by commas, as in `100-199,305`. A lone code is one
too. A range includes both ends, and may be of any width. Parts may come in any order and may
overlap, but a paragraph counts once. A backward range, a missing end, an empty part or a number
that isn't a code is a wrong command line. A comma always divides a family, and is never a thousands
separator, so `1,200` is topics 1 and 200.

A theme is a block of WIDTH consecutive codes that starts at a multiple of WIDTH, such as `100-199`
for a width of 100. The last one ends at the highest code, even if that leaves it short. A width is
a whole number from 1 to 2^63 - 1.

| `codes STORE …` | What it does |
|-|-|
| `create`, `load` | Makes a store: an empty one, or one with the codes on standard input. `load` refuses an input that has none |
| `insert POSITION CODE`, `append CODE` | Adds a paragraph |
| `delete POSITION`, `recode POSITION CODE` | Removes a paragraph, or changes its topic |
| `merge FAMILY CODE` | Gives the code to each of the family's paragraphs, as one edit. Once that's saved, it prints how many had another code |
| `size`, `get POSITION` | Prints the number of paragraphs, or the code of one |
| `count FAMILY` | Counts the family's paragraphs |
| `find FAMILY NTH` | Prints the position of the nth of them in the stretch, or `none` |
| `where FAMILY` | Prints a line `POSITION CODE` for each of them, in order of position |
| `top LIMIT` | Prints the leading topics with their counts, the lower code first in a tie. With `--among FAMILY`, it ranks only that family's |
| `top LIMIT --by WIDTH` | Prints a line `LOW-HIGH COUNT` for each leading theme, the lower one first in a tie, and leaves out empty ones. With `--among FAMILY`, it counts only that family's paragraphs, but still names whole themes |
| `list` | Prints the codes |
| `batch` | Runs a command from each line of standard input, and saves all their edits or none. Each query's answer, and each merge's number, takes one line |
| `check` | Reads every page, and prints `ok` or reports damage |

`count`, `find`, `where`, `top`, `list` and `merge` take `--from` and `--to`, the first and last
paragraphs of a stretch. Without them, they cover the whole store. The positions that they print are
in the whole store.

An option that's given twice in one command is a wrong command line, in either spelling (`--from 2`
or `--from=2`) and even with the same value. In a batch, it refuses the batch.

### Input
`load` takes codes with any white space between them. It refuses a blank line, or one of only white
space, anywhere before the last code, since every paragraph needs a code. It names the first such
line, and makes no store. Blank lines after the last code are skipped, and so are any in a batch.

Every line of a batch has to end in a line feed, or in CRLF. If the last one doesn't, the batch may
have been cut short, so all of it is refused. Nothing notices a batch that's cut exactly at a line's
end. Nor does anything notice a `load` that's cut short after its first code begins, since `load`
accepts a last line with no ending, as spreadsheets export.

### Exit codes
A command exits with 1 if it refuses a request, 2 for a wrong command line, 3 if the store is
damaged or in the older format or if a read or a save fails, and 4 if the work was done but its
output was lost, or 141 if that's because its reader went away. If a save fails, the store has all
of the change or none, so look before you repeat it.

### Sharing, backing up and freezing a store
Queries run side by side, even in a folder that they can't write. An edit, or a batch with one,
waits for the queries that are already running, and holds back those that start later. No order is
promised among several waiting commands, and they print nothing about it.

To back up a store, copy its whole folder while nothing is editing it. To restore one, put the copy
in the folder's place. Never copy its files into the old folder, where a journal would be taken for
theirs, and the store would be reported as damaged or would act as the journal's version.

A backup has to be a plain copy. While `codes.pages` has another hard link, as after `cp -al` or a
run of a deduplicator, every edit and every batch with one is refused, even if it would change
nothing. Queries and `check` still work in both folders, and edits work again once the other link is
gone. A link that's made while an edit is already writing that file comes too late to be noticed.

To freeze a store, run `chmod a-w survey/*`. If you may not write its `codes.pages` when an edit
gets its turn, the edit, or the batch with one, is refused as write-protected. Queries still work.
That doesn't stop a user who may write any file, as root may. An edit that meets a failure only
after it has reached the journal is still done, with a warning.

### Limits
- Only a line feed ends a line. So a column with only CRs between its lines loads, but a blank in it
  isn't noticed.
- A merge takes about as long as recoding each paragraph that it changes. Merging nearly all of 10
  million paragraphs takes over a minute, and other commands wait for it.
- `list` and `where` slow down with tens of thousands of topics. With 10 million paragraphs whose
  codes mostly differ, `list` takes about 50 s.
- A journal doesn't take the permissions of the file of pages. So someone who may not read
  `codes.pages` may still be able to read a `codes.journal` that a crash has left.

### Speed
On a small virtual machine, 100 million paragraphs with 1,000 topics loaded in 10 s, with 1.2 GB of
memory, and took 155 MB on disk. A single count, find, top ten or edit then took 3 to 7 ms, and a
batch ran some 35,000 counts or inserts a second.

On 10 million such paragraphs, a family's count or find took 1 to 2 ms, or 11 ms with 500 separate
parts. A `where` of them all took 1.2 to 1.5 times as long as `list`, and a merge that changed a
million took 6 s.

On 10 million paragraphs with codes spread evenly below 2^24, the top ten themes took 4 ms with a
width of a million, and 1.2 s with a width of 100, where 168,000 themes are nearly tied.

### Stores in the older format
A store that was made before pages had digests is refused, and left untouched. To carry its codes
over, list them with the program that made it, here `old-codes`, and load them as a new store. If
you no longer have that program, build it from commit e325dea. Leave any journal where it is.

    $ old-codes survey list > survey.txt && codes new-survey load < survey.txt

If the old store is empty, use `create` in place of `load`.

## What's proved, and what's tested
SPEC.md has three rules. The proofs of the first two suppose that the store's files correctly hold
some list of codes, and that the command succeeds. That loads, edits and saves keep the files
correct is only tested, and no proof rules out a panic or a false report of damage.

1. **Every count and position equals the answer from a plain list of the codes.** This is proved for
   what `size`, `get`, `count` and `find` print, for the number that a merge prints, and for the
   topics, themes and counts that `top` finds. It's also proved that the engine finds the right
   codes and positions for `list` and `where`, but only tested that those two ask it for the stretch
   and the family that you gave. Printing the lines of `top`, `list`, `where` and a batch is only
   tested.
2. **The search for leading topics always opens the most populous remaining group first.** This is
   proved, for themes and within a family too. With `--by` or `--among`, the search also has to look
   inside some other groups to learn their populations, and how much work that takes is only tested.
3. **A kill never leaves one layer holding an edit that another lacks.** As a whole, this is only
   tested, with real kills and with a simulated kill, power cut or disk fault at each file
   operation. Some of its steps are proved. An edit that failed partway is never saved, the file of
   pages isn't touched until the journal is safely on disk, and the journal is only removed once
   that file has been synced with no write having failed.

These are proved too:
- An insert, a delete or a recoding is passed to the engine once, with the position and the code
  that you gave. If the files are correct, a merge asks the engine to recode just those of the
  family's paragraphs in the stretch that had another code.
- An edit or a batch of edits only exits with 0 if it was saved. After an exit with 1 or 2, no save
  was even begun.
- A store is locked before it's read, and `create` and `load` only go on if they find none there.
- The file of pages is only written after a check that it has no other hard link.

These are only tested:
- Edits leave the codes that a plain list would have. That's tried on generated edits, and on stores
  of millions of paragraphs.
- A query never scans its stretch, and an edit touches only a few pages in each layer for each
  paragraph that it changes.
- Commands that run at the same time act as if one ran after the other, and take turns as described.
- If a store is damaged, or mixed from several versions, a command either reports damage or acts on
  one version that the store really held. The program checks each page as it reads it.
- Commands and their input are read as described, and wrong input, hard links, write protection and
  the older format are refused.

`stet prove --thorough` checks the proofs, and `stet prove --list-claims` lists exactly what they
say. `stet test --thorough --scripts` runs the tests. Each module's are beside it, those of whole
commands are in src/commands/, and the scripts in test/ try the built program on a real disk.

## How it works
- src/main.stet runs a command and chooses its exit code. src/input.stet reads standard input,
  src/requests.stet checks each request and hands it to the engine, and src/answers.stet words the
  answer.
- There's a layer for each bit of the codes, which divides the topics in half (src/sequence.stet).
- A layer is a balanced tree of 4 KiB pages. Each has a checksum, and running counts of its bits
  (src/layer.stet, src/branch.stet, src/leaf.stet, src/page.stet).
- Whatever points to a page holds a 64-bit digest of it. So the header, on the first page, fixes the
  version of every other one, and a page from another version is noticed as soon as it's read.
- An edit changes a path of pages in every layer. They're saved as one entry in `codes.journal`,
  and only then written into `codes.pages` (src/pager.stet). After a crash the journal is part of
  the store, so never delete it.
- Queries share a lock on the folder, which an edit has to itself (src/pager/turns.stet). An edit is
  refused if it could harm another folder or a frozen store (src/pager/protection.stet).
- A group is the paragraphs of a stretch whose codes start with the same bits, and the next layer
  divides it in two (src/groups.stet). `top` keeps opening the most populous remaining group, until
  one has just a single topic or theme (src/leaders.stet).
- A family's `count` only divides the groups that hold an end of one of its ranges, and its `find`
  keeps halving the stretch by such counts. `where` goes down to each of its topics, and carries
  their paragraphs back up. A merge locates those that have another code in the same way, and then
  recodes them one by one (src/family.stet, src/members.stet).

To read a module without its proofs, run a command such as `stet doc src/sequence.stet --code`.
