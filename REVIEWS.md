# Reviews

## 2027-01-08, of commit 0045819
**No bug was found.**

### What was tried, on the built program
- Some 300,000 answers against a plain list, on 1,800 random stores, between edits that split and
  join pages. Codes, ranges and widths were near powers of two and 2^63 - 1, with many ties, and
  `--by`, `--among`, `--from` and `--to` were used together.
- A kill, an I/O error and a full disk at each file call of a load, a merge, a batch and an insert,
  the last two on top of a journal that a kill had left: 1,038 runs. Each store had all of the edit
  or none, and took the next one. Power cuts weren't tried.
- 2,500 mixes of pages and journals from seven versions, some cut short or with a bit flipped. Each
  command acted on one version or reported damage.
- A folder that's renamed, replaced or removed while a command waits or works, a link that's pointed
  elsewhere during a wait, six editors at once, an edit among long queries, and the program piped
  into itself.
- Odd numbers, options, store names and line endings, and closed or full streams.
- 250 million paragraphs, with a kill that left a journal of 2 GB, and a family of 200,000 parts.

### For the owner to decide
README.md, NOTES.md or a ticket allows these, but each could hurt a user. The worst is first.
1. **An old journal takes back later edits, without a warning.** Load `1 2 3`, kill `append 4` just
   before it removes its journal, and keep a copy. Run `append 5` and `append 6`, and put the
   copy back in the folder. `check` prints `ok`, `list` gives `1 2 3 4`, and after `append 7` the 5
   and the 6 are gone for good. Should a journal that's older than the pages be reported?
2. **A thousands separator makes a family.** On `0 1 1 1000 1000 1000 200 1200`, `merge 1,200 7`
   recodes topics 1 and 200, and leaves 1200. `1,000` is read as topics 1 and 0. A merge can't be
   undone. Refusing a leading zero after a comma would catch the second, but not the first.
3. **A load that's cut short succeeds.** `echo 305 104 210 | head -c 10 | codes s load` exits with
   0, and stores `305 104 21`. Should a last line with no ending get a warning?
4. **One mistyped code slows a store for good.** On 10 million paragraphs of 1,000 topics, append
   9223372036854775807 and delete it. The store stays at 94 MB, up from 15 MB, and
   `merge 100-199 100` takes 52 s, up from 8 s. Should a much longer code need confirming?
5. **A large merge holds up every other command, in silence.** On the same store without that code,
   `merge 0-999 5` took 80 s. Making the result by `list`, `awk` and `load` took 2 s.
6. **So does an edit that's suspended while it waits.** A `size` was still waiting after 5 s, with
   nothing else running, and printed nothing.
7. **`list` and `where` are slow if most codes differ.** On 10 million codes below 2^24, `list` took
   51 s, against 1.3 s with 1,000 topics. A real codebook is unlikely to be so large.

No page mentions these two:

8. **The last of a repeated option wins.** `top 3 --among 5 --among 305` ranks only 305, though a
   user may have meant both. `--by` and `--from` do the same. Should a repeat be refused?
9. **A batch with only CR between its lines is one line.** If it starts with a comment, as
   `# c\rappend 1\rappend 2\r` does, it makes no edit and exits with 0. `load` accepts such a file.

## 2027-01-08, a second review, of commit 7b887b8
**One bug was found.** It needs a hard link, so few users will meet it.

### The bug: two folders that share `codes.pages` by a hard link lose edits, or ruin the store
`cp -al` makes such a pair. So does running a deduplicator, such as `hardlink`, over a store and a
fresh backup that was made as README.md says.

    echo 1 2 3 | codes a load
    cp -al a b
    for s in a b; do
      (for i in $(seq 200); do codes $s append 5 && echo done; done) &
    done | wc -l
    codes a count 5

- **The right answer.** An edit that's reported as done is never lost, and commands that run at the
  same time act as if one ran after the other (NOTES.md, rules 4 and 7). If `a` and `b` are one
  store, the two numbers must be equal, as they are with `ln -s a b`. If they're two, each must have
  just its own edits. Refusing such a file, as a symbolic link to it is refused, would be right too.
  No page rules out hard links.
- **What it did.** 400 appends exited with 0, the store gained 227 paragraphs, and `check` printed
  `ok`. Each of six such runs lost over 150 edits.
- **It can ruin the store.** Load `seq 0 199999 | awk '{print $1%1000}'`, and append `$i` in place
  of 5. Afterwards `check` and `list` exit with 3 in both folders, as in `page 41 is from another
  version of it`, and there's no journal. That happened in four runs of four, three of them with
  random codes.
- **One kill will do, with no two commands at once.** On a new pair with `1 2 3`, kill `a append 4`
  just after it has saved its journal. Run `b append 5` and `a append 6`, which both exit with 0.
  `b list` gives `1 2 3 4 6`, and `check` prints `ok`.
- Even with neither, `a merge 1-3 9` silently turns the backup into `9 9 9`.

### What else was tried, on the built program
- Power cuts: 36,000 folders were rebuilt from traces of real loads and batches, 528 of them killed,
  with unsynced writes and names dropped or torn at random. Each kept all that had been reported or
  seen, passed `check`, and took the next edit. That's a model of a disk, and not a real cut.
- Full-sized pages, in a store that grew from 3 to 4.2 million paragraphs, shrank to none and grew
  again, so that branches and roots split and joined. `list` and `where` matched a plain list.
- README.md's way to carry over an older store, by really building e325dea, with a journal that a
  kill had left.
- Four signals during input, pipes that don't block, limits on open files and on a file's size, and
  a disk with no locks.
- Queries among three editors that never pause: the longest took 0.07 s.
- A store inside another, paths with `/./` and `..`, a parent that's renamed during a wait, empty
  option values, a byte order mark, and 50 million codes on one line.
- Other users' permissions still weren't tried, nor a network disk.

### For the owner to decide
These are besides the nine above. The worst is first.

10. **A batch that's cut short is saved.** `printf 'delete 123\nappend 7\n' | head -c 9` deletes
    paragraph 12, and exits with 0. NOTES.md only warns of this for `load`, which harms no existing
    store. Should a last line with no ending be refused?
11. **`load` skips a blank line.** So in an exported column with one uncoded paragraph, every later
    one gets the wrong number: after loading `305\n\n104\n`, `where 104` prints `2 104`. Should a
    blank line between codes get a warning?
12. **A file of pages that can't be written doesn't freeze a store.** With write access to it denied
    (by an injected error), `merge 1-3 9` still takes effect, through the journal, with a warning.
    NOTES.md allows it, but someone who ran `chmod a-w survey/*` meant to stop edits.
13. **The journal doesn't get the permissions of the file of pages.** With that at mode 600, a kill
    left a journal at 644, from which the whole of a small store could be listed.
14. **Case 7 starts at fewer topics in a large store.** On 100 million paragraphs, `list` took 22 s
    with 5,000 topics, 50 s with 20,000, and 170 s with 65,000. An edit would wait that long.
