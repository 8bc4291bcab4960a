# Reviews

## 2027-01-07, after `limit` was added
One small bug, which loses no figure. No count fell or was counted twice in any run, unless files
were changed by hand.

### Bug: a running writer misses damage to `labels` that's done in place
```sh
counters init s --max-labels 1
echo "count signup pix" | counters record s
{ echo "count signup card"; sleep 1; : > s/labels; echo "count signup boleto"; } | counters record s
```
- **Right answer:** a message and exit code 3. NOTES.md says that a writer can't record "once
  `labels` is lost or damaged, if a line's label has no place", and `boleto` has none.
- **What it did:** it said nothing, put `boleto` in `(overflow)` and exited with 0.

`echo junk >> s/labels` does the same. So does `cp` of a sound `labels` with a higher limit over it:
the writer keeps the old limit. It does exit with 3 if `labels` is removed, or a damaged one is
moved there, or if the writer gave `pix` its place itself just before.

### For the owner to decide
I saw each of these, and don't count it as a bug.
1. **A limit can't go below the places already given** (the open question in NOTES.md). So a store
   whose limit is too high can't be cut back once a step has filled it. After `count s a`,
   `begin s b` and `end s b`, a report shows one label, but `limit s 1` exits with 3.
2. **After `limit s 200`, a plain `init s` exits with 3,** as the ticket asks. That stops any script
   that begins with `init` under `set -e`. The message says only "other settings", and no command
   prints the limit that a store has.
3. **An older version's writer can show an operation that has ended,** if it runs through a raise.
   Mine began `pix` in `(overflow)`, and ended it after `pix` had a place. The report showed 1 under
   way, with no warning, until that writer exited. NOTES.md names this gap.
4. **Some users can record, but can't run `limit`.** That's so if the store's folder is sticky
   (3775), or if only the folders were made group-writable after `init`. Their writers also fail at
   the first label that needs a place, so a raise can stop a writer that was using `(overflow)`.
   A store that's shared as README.md says works.
5. **The time to give places grows with the square of their number.** One script with an order's id
   as its step took 1 s for 100,000 lines, 7 s for 300,000 and 74 s for a million. With the id as
   its label, a million took 0.4 s, or 56 s after `limit s 10000000`. After the million steps, a
   script with one new label took 0.6 s, and nothing takes those steps out.
6. **`limit` can print something though it succeeds,** which the ticket rules out. After waiting 10
   s for its turn, it writes "waiting for the lock on s: end the run that has it…" to standard
   error, with advice about WASI. A warning seems useful there, but no page mentions it.
7. **Restoring files by hand gives wrong figures with no warning.** A folded writer's file that was
   put back made 5 into 10, and an emptied one lost its 5. You've accepted both. NOTES.md doesn't
   cover `labels`: after an earlier copy was put back, a step showed two labels with a limit of 1.

### What I tried
- Three real writers against a model of my own, for 3,200 random steps: counts, begins, ends,
  raising and lowering the limit, folds and kills. Every report matched.
- 34,747 short writers, racing with folds and `limit`s that were killed at random. All of 11,546
  reports were within bounds and never fell, and the total was exact. Also 500 writers at once, each
  with a new label, and test/year.py.
- A kill or a disk error at `limit`'s opens, locks, writes, syncs and renames. The limit was the new
  one after exit code 0, and the old one after 3. The store always worked.
- The edges of N, durations, bounds, `at` times and days, including leap seconds and São Paulo's old
  clock changes. Odd Unicode in names, and sums above 2^64.
- Files cut short, replaced or reached through links, a store inside a store, a report piped into a
  writer, closed or full standard streams, and the previous version's writer.
- Six ways to set a store's permissions, as one user on files that another owns. I didn't try a
  second real user, or a real power cut.
