# Notes

## Open questions about the spec
- Should a lone CR end a line for `load`? Today only a line feed does, as in a batch, and a CR is
  white space. So a column that's exported with only CR between its lines still loads, and an
  uncoded paragraph in it isn't noticed.

## Rules that must always hold
1. Every count and position, of a topic, a theme or a family, equals the answer from a plain list of
   the codes. So without `--among`, the number beside a theme is what `count` gives for its range.
2. The search for leading topics always opens the most populous remaining group first. Among a
   family, only that family's paragraphs count toward a group's population. With `--by`, a group is
   made of whole themes, so no theme's paragraphs are ever split between two.
3. A kill never leaves one layer holding an edit that another lacks. Nor does a power cut or a
   failing disk.
4. An edit that was reported as done, or that a later command has seen, is never lost. One that was
   refused changes nothing.
5. A query never scans its stretch, and nothing goes through a range or a theme code by code.
   `where` works in proportion to what it prints. Apart from adding layers, an edit touches only a
   few pages in each layer for each paragraph that it changes.
6. A damaged page is reported, and is never turned into a wrong answer. Whatever mix of versions a
   store's files hold, a command either reports damage and changes nothing, or acts on one version
   that the store really held. `check` prints `ok` only if every layer is wholly of that version.
7. Commands that run at the same time act as if one ran after the other.
8. A store that has only met kills, power cuts and failed saves is never reported as damaged.
9. An edit that's waiting for queries holds back those that start later, unless it's killed. Queries
   run side by side, and write nothing.
10. A merge recodes just the family's paragraphs in the stretch, and moves none. It's one edit, so a
    store has all of it or none, and its number is only printed once it's saved.
11. An edit in one folder never changes another folder's store.
12. No part of a batch is run unless its last line is whole.
13. `load` never skips a blank line that comes before a code.
14. No option that was given is ever dropped in favor of another.
15. No edit is made if the user may not write the store's file of pages when it gets its turn.

## Other rules that a user would notice
- A position, `--from` or `--to` that names no paragraph is refused, and isn't cut down to fit. An
  insert may also go just after the last paragraph.
- `find` counts appearances from the start of the stretch, and prints a position in the whole store.
- A store has no highest code of its own.
- A code that was never used isn't an error: its count is 0.
- Each number in a family is read as a lone code is, so `+5` and `05` are 5. A range may have one
  code, as `5-5` does. `-5` is refused as a number that isn't a code.
- A family that's written wrongly is refused before the store is opened, and only its first fault is
  reported.
- A family's cost grows with the number of its separate ranges, and not with their width. So even a
  `where` that prints nothing, or a merge that changes nothing, looks up the ends of each range.
- A merge that changes nothing adds nothing to save, but it still waits its turn as an edit.
- A merge holds the store for as long as it takes, which is about as long as recoding each paragraph
  that it changes.
- Only `create` and `load` make a store, and they never replace one. They refuse a folder that has
  one with exit 1, even if it's damaged or in the older format.
- `load` only knows that a blank line is wrong when it reads a code after it. If a word that isn't a
  code comes first, that's the fault that it reports.
- A code with more bits than any before it adds layers, which takes time and space in proportion to
  the store's size. So small codes are cheaper than large ones.
- Layers are never removed and the file never shrinks, though freed pages are used again. To make a
  compact copy, save `list` to a file, see that it exited with 0, and `load` that as another store.
- `top` opens every group that's more populous than its last answer. So where thousands of topics
  are nearly tied, its time grows with their number, whatever the limit. With `--by`, it's the number
  of nearly tied themes that matters, and not their width or the topics in them.
- A width is read as any other number is, so `--by +100` and `--by 0100` are `--by 100`.
- Where versions are mixed, a command acts on the journal's, or with no journal on the first page's,
  even if that's the older one. It only notices the damage if it reads a page of another version.
- A wait has no time limit. A quick query may have to wait for a long one, and then for an edit.
- An edit that's suspended while it waits, as by Ctrl-Z, still holds back later commands. So does a
  `create` or a `load` that's waiting only to find that there's a store.
- Once a command has its turn, it stays with that store even if the folder is renamed. One that's
  still waiting goes to whichever store has the name by then.
- A store's folder may be a symbolic link, but its two files may not.
- A hard link that's made while an edit works refuses that edit too. If the edit has reached the
  journal by then, it's done, and stays there with a warning.
- Only a hard link to the file of pages stops edits, and not one to the journal.
- While two folders share a file of pages, an edit that's waiting in one holds back commands in
  both.
- A command reads all its input before it takes the store, and prints only after it has let go. So
  its input, its answers and its changed pages have to fit in memory.
- A batch skips blank lines and anything after a `#`. If a line is refused, it prints no answers.
- A batch with no last line feed is refused for that, even if an earlier line is wrong too.
- An edit that reached the journal is done, even if the file of pages then can't be written. It
  exits with 0 and a warning, and the next edit finishes the writing.
- A store on a read-only disk is write-protected too. If the file of pages can't be opened for
  writing for any other reason when an edit gets its turn, the edit exits with 3 and changes
  nothing.
- An edit is refused for write protection first, then for a hard link, and only then is the store
  read. So either refusal comes before a report of damage, the older format or a wrong position.
- While there's a journal, every command syncs the folder first. If that fails, even a query exits
  with 3, though a copy of the folder on a working disk can be read.
