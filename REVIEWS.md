# Reviews

## 2027-01-08, of commit 0045819
**No bug was found.**

### What was tried, on the built program
- Some 300,000 answers against a plain list, on 1,800 random stores, between edits that split and
  join pages. Codes, ranges and widths were near powers of two and 2^63 - 1, with many ties, and
  `--by`, `--among`, `--from` and `--to` were used together.
- A kill, an I/O error and a full disk at each file call of a load, a merge, a batch and an insert,
  the last two on top of a journal that a kill had left: 1,038 runs. Each store had all of the edit
  or none, and took the next one. Power cuts weren't tried.
- 2,500 mixes of pages and journals from seven versions, some cut short or with a bit flipped. Each
  command acted on one version or reported damage.
- A folder that's renamed, replaced or removed while a command waits or works, a link that's pointed
  elsewhere during a wait, six editors at once, an edit among long queries, and the program piped
  into itself.
- Odd numbers, options, store names and line endings, and closed or full streams.
- 250 million paragraphs, with a kill that left a journal of 2 GB, and a family of 200,000 parts.

### For the owner to decide
README.md, NOTES.md or a ticket allows these, but each could hurt a user. The worst is first.
1. **An old journal takes back later edits, without a warning.** Load `1 2 3`, kill `append 4` just
   before it removes its journal, and keep a copy. Run `append 5` and `append 6`, and put the
   copy back in the folder. `check` prints `ok`, `list` gives `1 2 3 4`, and after `append 7` the 5
   and the 6 are gone for good. Should a journal that's older than the pages be reported?
2. **A thousands separator makes a family.** On `0 1 1 1000 1000 1000 200 1200`, `merge 1,200 7`
   recodes topics 1 and 200, and leaves 1200. `1,000` is read as topics 1 and 0. A merge can't be
   undone. Refusing a leading zero after a comma would catch the second, but not the first.
3. **A load that's cut short succeeds.** `echo 305 104 210 | head -c 10 | codes s load` exits with
   0, and stores `305 104 21`. Should a last line with no ending get a warning?
4. **One mistyped code slows a store for good.** On 10 million paragraphs of 1,000 topics, append
   9223372036854775807 and delete it. The store stays at 94 MB, up from 15 MB, and
   `merge 100-199 100` takes 52 s, up from 8 s. Should a much longer code need confirming?
5. **A large merge holds up every other command, in silence.** On the same store without that code,
   `merge 0-999 5` took 80 s. Making the result by `list`, `awk` and `load` took 2 s.
6. **So does an edit that's suspended while it waits.** A `size` was still waiting after 5 s, with
   nothing else running, and printed nothing.
7. **`list` and `where` are slow if most codes differ.** On 10 million codes below 2^24, `list` took
   51 s, against 1.3 s with 1,000 topics. A real codebook is unlikely to be so large.

No page mentions these two:

8. **The last of a repeated option wins.** `top 3 --among 5 --among 305` ranks only 305, though a
   user may have meant both. `--by` and `--from` do the same. Should a repeat be refused?
9. **A batch with only CR between its lines is one line.** If it starts with a comment, as
   `# c\rappend 1\rappend 2\r` does, it makes no edit and exits with 0. `load` accepts such a file.
