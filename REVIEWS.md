# Reviews
Both bugs below have been fixed since, and so have points 8, 9 and 11. The owner has accepted the
other points as they stand.

## 2027-01-07, after `limit` was added
One small bug, which loses no figure. No count fell or was counted twice in any run, unless files
were changed by hand.

### Bug: a running writer misses damage to `labels` that's done in place
```sh
counters init s --max-labels 1
echo "count signup pix" | counters record s
{ echo "count signup card"; sleep 1; : > s/labels; echo "count signup boleto"; } | counters record s
```
- **Right answer:** a message and exit code 3. NOTES.md says that a writer can't record "once
  `labels` is lost or damaged, if a line's label has no place", and `boleto` has none.
- **What it did:** it said nothing, put `boleto` in `(overflow)` and exited with 0.

`echo junk >> s/labels` does the same. So does `cp` of a sound `labels` with a higher limit over it:
the writer keeps the old limit. It does exit with 3 if `labels` is removed, or a damaged one is
moved there, or if the writer gave `pix` its place itself just before.

### For the owner to decide
I saw each of these, and don't count it as a bug.
1. **A limit can't go below the places already given** (the open question in NOTES.md). So a store
   whose limit is too high can't be cut back once a step has filled it. After `count s a`,
   `begin s b` and `end s b`, a report shows one label, but `limit s 1` exits with 3.
2. **After `limit s 200`, a plain `init s` exits with 3,** as the ticket asks. That stops any script
   that begins with `init` under `set -e`. The message says only "other settings", and no command
   prints the limit that a store has.
3. **An older version's writer can show an operation that has ended,** if it runs through a raise.
   Mine began `pix` in `(overflow)`, and ended it after `pix` had a place. The report showed 1 under
   way, with no warning, until that writer exited. NOTES.md names this gap.
4. **Some users can record, but can't run `limit`.** That's so if the store's folder is sticky
   (3775), or if only the folders were made group-writable after `init`. Their writers also fail at
   the first label that needs a place, so a raise can stop a writer that was using `(overflow)`.
   A store that's shared as README.md says works.
5. **The time to give places grows with the square of their number.** One script with an order's id
   as its step took 1 s for 100,000 lines, 7 s for 300,000 and 74 s for a million. With the id as
   its label, a million took 0.4 s, or 56 s after `limit s 10000000`. After the million steps, a
   script with one new label took 0.6 s, and nothing takes those steps out.
6. **`limit` can print something though it succeeds,** which the ticket rules out. After waiting 10
   s for its turn, it writes "waiting for the lock on s: end the run that has it…" to standard
   error, with advice about WASI. A warning seems useful there, but no page mentions it.
7. **Restoring files by hand gives wrong figures with no warning.** A folded writer's file that was
   put back made 5 into 10, and an emptied one lost its 5. You've accepted both. NOTES.md doesn't
   cover `labels`: after an earlier copy was put back, a step showed two labels with a limit of 1.

### What I tried
- Three real writers against a model of my own, for 3,200 random steps: counts, begins, ends,
  raising and lowering the limit, folds and kills. Every report matched.
- 34,747 short writers, racing with folds and `limit`s that were killed at random. All of 11,546
  reports were within bounds and never fell, and the total was exact. Also 500 writers at once, each
  with a new label, and test/year.py.
- A kill or a disk error at `limit`'s opens, locks, writes, syncs and renames. The limit was the new
  one after exit code 0, and the old one after 3. The store always worked.
- The edges of N, durations, bounds, `at` times and days, including leap seconds and São Paulo's old
  clock changes. Odd Unicode in names, and sums above 2^64.
- Files cut short, replaced or reached through links, a store inside a store, a report piped into a
  writer, closed or full standard streams, and the previous version's writer.
- Six ways to set a store's permissions, as one user on files that another owns. I didn't try a
  second real user, or a real power cut.

## 2027-01-07, a second look, where the first didn't
One small bug, in `init`, which loses no figure. No count fell or was counted twice in any run,
unless files were copied or moved by hand.

### Bug: a refused `init` settles the zone of a half-made store
The first command meets a full disk as it saves `ranges`, and exits with 3, as it should.
```sh
strace -o /dev/null -e inject=pwrite64:error=ENOSPC:when=3 \
  counters init s --zone America/Manaus --max-labels 5
counters report s  # "s" isn't a store. To make one, run `counters init`
counters init s    # exits with 3: "s" is already a store, with other settings
counters init s --zone America/Manaus --max-labels 5
```
- **Right answer:** the last command makes the store and exits with 0, as it does if the plain
  `init` is left out. An `init` that's refused should settle nothing.
- **What it did:** the plain `init` saved its own zone and ranges, though it exited with 3. From
  then on, both `init`s said that `s` is already a store, and `report` and `limit` said that it
  isn't. What did finish it was `init s --max-labels 5`, which leaves it in São Paulo for good.

### For the owner to decide
I saw each of these, and don't count it as a bug. The numbers go on from the list above.

8. **A backup can be wrong with no warning, and no page says how to take one.** A second
   `cp -a s/. backup` after a fold left a folded file in the backup, which showed 11 where the store
   had 6. A copy that took `total` before a fold and `writers/` after it showed nothing where the
   store had 5. You've accepted files that are restored by hand, but these are ordinary backups.
9. **One script run by root can stop a private store's reports.** In a store that a user made under
   umask 027, root's writer left a 0640 file with root's owner and group. With such a file, which
   the reader neither owns nor has the group of, `report` and `fold` exit with 3. A store that's
   shared as README.md says doesn't have this.
10. **Other programs' locks count as the tool's own,** and taking one needs only the right to read.
    While `flock s sleep 4` ran, a writer with a new label wrote nothing, its ended operation still
    showed, and its script stalled once the pipe was full. So a cron job shouldn't be guarded by
    `flock` on the store. With `flock` on a dead writer's file, its operation showed as under way.
11. **`init` hides the loss of `writers/`.** With that folder moved away, `report` said to run
    `init`. After that, a count of 5 that hadn't been folded was gone, and both exited with 0.
    NOTES.md says that `init` makes the folder again, but not that figures may go with it.
12. **A writer from before commit 515b26f shows nothing under way** in today's reports, with no
    warning. Its counts are right. That commit says so, but NOTES.md says only that an older copy's
    `record` "still works".
13. **A writer that can't start a thread kills its script.** That's what a limit on processes does,
    as in a container, and I made the call fail with strace. The writer exited with 102 at once, and
    the script died of SIGPIPE. NOTES.md says that a writer that can't record keeps the pipe open.
    It did so at the limits on open files and file size. This failure is in Stet's runtime.

### What I tried
- `init`, `record`, `fold` and `report`, each with four kinds of error, a kill and a pause at its
  real system calls, with folds and a report during each pause: 2,622 runs. Every figure was right.
  Also the files that a killed save leaves, when they have another owner.
- 82,198 short writers and 400 living ones on tmpfs, with folds killed at random. All of 3,626
  reports were within bounds and never fell, and the total was exact.
- A real midnight, with a line in pieces, an open operation and a writer waiting for its turn.
- 146,876 mutated `at` times against a model of my own, with no difference. Midnights since 2000 in
  598 zones against Python's 2025 rules. They differed only in Morocco, Canada and Cuba, from
  September 2026, which I take for newer rules. I couldn't confirm those.
- Every Unicode character in a step and a label, through a fold and both kinds of report. Odd
  durations, options and paths, including Latin-1 ones, and a line of 1.5 GB.
- 200,000 unfolded files (20 s for a report), ten years of 200-byte names (a 2.4 GB total, 6 s for a
  report and 5 GB of memory), and a report beside a writer at full speed.
- A writer under low `ulimit`s, under hundreds of signals, and with a broken pipe for its errors.
  The five earlier versions' `init`, `record` and `fold`, beside today's.
- Like the first review, I didn't try a second real user or a real power cut.
