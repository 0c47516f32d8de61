# Notes

## Rules that must always hold
1. Every count and position, of a topic, a theme or a family, equals the answer from a plain list of
   the codes. So without `--among`, the number beside a theme is what `count` gives for its range.
2. The search for leading topics always opens the most populous remaining group first. Among a
   family, only that family's paragraphs count toward a group's population. With `--by`, a group is
   made of whole themes, so no theme's paragraphs are ever split between two.
3. A kill never leaves one layer holding an edit that another lacks. Nor does a power cut or a
   failing disk, and none of them makes a store count as damaged. A merge or a batch is one edit.
4. An edit that was reported as done, or that a later command has seen, is never lost. One that was
   refused changes nothing. A merge's number is only printed once it's saved.
5. A merge recodes just the family's paragraphs in the stretch, and moves none.
6. A query never scans its stretch, and nothing goes through a range or a theme code by code.
   `where` works in proportion to what it prints. Apart from adding layers, an edit touches only a
   few pages in each layer for each paragraph that it changes.
7. A damaged page is reported, and is never turned into a wrong answer. Whatever mix of versions a
   store's files hold, a command either reports damage and changes nothing, or acts on one version
   that the store really held. `check` prints `ok` only if every layer is wholly of that version.
8. Commands that run at the same time act as if one ran after the other. Queries run side by side,
   and write nothing. An edit that's waiting for them holds back later ones, unless it's killed.
9. An edit never changes another folder's store, or one whose file of pages the user may not write
   when the edit gets its turn.
10. Input is refused rather than used in part. No line of a batch is run unless its last line is
    whole, `load` never skips a blank line before a code, and no option is dropped for another.

## Other rules that a user would notice

### Input
- A number in a command may have a plus sign or leading zeros, so `+5` and `05` are 5. `load`
  accepts the zeros, but refuses the sign.
- A range may have one code, as `5-5` does. `-5` is refused as a number that isn't a code.
- A position, `--from` or `--to` that names no paragraph is refused, and isn't cut down to fit. An
  insert may also go just after the last paragraph.
- A code that was never used isn't an error, and its count is 0.
- `load` and `batch` skip a byte order mark at the start of their input.
- A batch skips anything after a `#`, and can't hold `create`, `load` or `batch`. If a line is
  refused, it prints no answers.
- Only `create` and `load` make a store, and they never replace one. They refuse a folder that has
  one with exit 1, even if it's damaged or in the older format.

### Which fault is reported
- A family that's written wrongly is refused before the store is opened, for its first fault.
- `load` only knows that a blank line is wrong when it reads a code after it. If a word that isn't a
  code comes first, that's the fault that it reports.
- A batch with no last line feed is refused for that, even if an earlier line is wrong too.
- An edit is refused for write protection first, then for a hard link, and only then is the store
  read. So either refusal comes before a report of damage, the older format or a wrong position.

### Time and space
- A command reads all its input before it takes the store, and prints only after it has let go. So
  its input, its answers and its changed pages have to fit in memory.
- A code with more bits than any before it adds layers, which takes time and space in proportion to
  the store's size. Layers are never removed and the file never shrinks, though freed pages are used
  again. To make a compact copy, save `list` to a file, see that it exited with 0, and `load` that
  as another store.
- A family's cost grows with the number of its separate ranges, and not with their width. So even a
  `where` that prints nothing, or a merge that changes nothing, looks up the ends of each range.
- `top` opens every group that's more populous than its last answer. So its time grows with the
  number of topics, or with `--by` of themes, that are nearly tied, whatever the limit.

### Waiting
- A wait has no time limit. A quick query may have to wait for a long one, and then for an edit.
- A waiting edit holds back later commands even if it's suspended, as by Ctrl-Z, or will save
  nothing, as with a merge that changes nothing or a `create` or a `load` that will find a store.
  While two folders share a file of pages, it holds back commands in both.
- Once a command has its turn, it stays with that store even if the folder is renamed. One that's
  still waiting goes to whichever store has the name by then.

### Files
- A store's folder may be a symbolic link, but its two files may not. A hard link to the journal
  doesn't stop edits.
- A hard link to the file of pages that's made while an edit works refuses that edit too, unless it
  has reached the journal. An edit that's left there, by a link or a failure, exits with 0 and a
  warning, and the next edit finishes the writing.
- A store on a read-only disk is write-protected too. If the file of pages can't be opened for
  writing for any other reason when an edit gets its turn, the edit exits with 3 and changes
  nothing.
- While there's a journal, every command syncs the folder first. If that fails, even a query exits
  with 3, though a copy of the folder on a working disk can be read.
- Where versions are mixed, a command acts on the journal's, or with no journal on the first page's,
  even if that's the older one. It only notices the damage if it reads a page of another version.
