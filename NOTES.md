# Notes

## What must always hold
1. A count or a timing that a report has shown, for any day or for all, is never lower in a later
   report of the same days, whatever is killed meanwhile.
2. What a writer has written is counted, whether it's alive, has finished or was killed. Nothing is
   counted twice, on any day, even if a fold is killed or a report runs during one.
3. An operation is shown as under way only while its writer is alive.
4. A step never shows more labels than the store's limit now allows, and the rest still add to its
   total.
5. A duration is counted in exactly one timing range, the one that it lies in.
6. Every count and duration is on exactly one day, or is undated, and never moves. So the periods of
   a whole report add up exactly to the plain one.
7. No name of more than 200 bytes gets into a store.
8. A store that an older version made keeps every figure and every place, even for a longer name.
   What had no day stays undated, and an older copy of the program never strips a store's days.
9. No script's umask changes who can report on a store or fold it. Neither a script that root runs
   nor a writer that's starting stops anyone's reports or folds, even if it's killed or fails.
10. Once `limit` has succeeded, the store has that limit until it's set again, even after a power
    cut. One that's killed leaves the old limit or the new one, and a store that works.
11. An `init` that's refused changes nothing. One that exits with 0 leaves a `writers` folder that
    the other commands accept, and hasn't hidden its loss from a store that shows use. No command
    follows a link in that folder's place, or removes or replaces what's there.
12. A backup taken as README.md says has every figure that was reported before it began, and counts
    nothing twice. So a fold has to hold an flock on `writers/`, and whoever saves `labels` one on
    the store's folder.

## Other rules
These are the ones that neither SPEC.md nor README.md gives.

### Lines
- A line is read when its newline is. That settles its day, and which day is tomorrow, however long
  its writer then waits. It counts once it's written, so a writer that's killed loses what's in the
  pipe.
- A blank line is ignored. A last line with no newline is wrong, since it may have been cut short.
- A wrong line is named on standard error. If it has several faults, the message is about its `at`
  time first, then its form, N or duration, and then a long name, which it doesn't quote.
- A step or a label is one word that doesn't start with `(`. Names are compared byte for byte, so
  `Pix` and `pix` are two labels.
- N is from 0 to 2^63 - 1. A duration is rounded down to a microsecond.
- An offset like `-0300` or `-03` is wrong. A second of 60 is accepted only at 23:59 UTC on any
  June 30 or December 31, and is on the day of the second before it.
- An `end` needs an open `begin` from the same writer, with the same step and label. Neither adds to
  a count or a timing. An operation that began in `(overflow)` stays there until it ends.
- A label arrives with each `count` (even of 0), `time` or `begin`, which all share a step's places.
  An `end` or a wrong line takes no place. Steps have no limit in number.

### Writers
- A writer ignores SIGHUP, SIGINT, SIGQUIT and SIGTERM, unless its input is a terminal, so a plain
  `kill` doesn't stop it. A suspended writer is still alive.
- A writer that can't record, or whose command line is wrong, says so at once and stops being alive.
  It reads and drops the rest of its input, so that its script isn't killed by SIGPIPE.
- A writer can't record once its file or `writers/` has been removed, moved or replaced, which it
  finds out at its next line. Nor can it if it can't set its file's permissions, or if giving the
  file an owner or a group fails for any reason but a refusal, as on a bad disk or over a quota.
- A writer's file doesn't take the setuid, setgid or sticky bit of `ranges`, or its ACL. A writer
  says nothing if it's refused the owner or the group.
- A writer that's stopped as it starts may leave an empty `.new` file, which stays until a fold that
  may open and remove it.
- A writer waits only to give a new label its place, and only for `init`, `limit`, a backup or
  another writer that's doing the same. Folds wait for one another.

### Reports
- A report reads the clock once, as it starts. It needs `ranges` only if it has `--from`, `--to` or
  `--by`. DAY may be any date that exists, even one before 2000 or after tomorrow.
- A `--by` report with no periods is the first table's heading alone, or `{"periods":[]}`.
- A report leaves out the timing ranges that are empty. In JSON, their ends are in microseconds, and
  an open end is null.

### Power cuts and damage
- A power cut keeps what a report has shown, and all that a writer with exit code 0 or 1 recorded.
- Nothing is promised of a disk that loses data. If a sync of a writer's file fails, the command
  that meets it exits with 3, but Linux goes on serving the lost bytes from memory. So a later
  report may show them, and one after that may not.
- A damaged line in a writer's file is left out, with a warning. That includes a dead writer's last
  line if it has no newline, whatever cut it. A fold removes such a file like any other.
- If `total` is missing or damaged, `report`, `fold` and `init` fail. `init` replaces a lost
  `labels` or `ranges` only if it takes the store for unfinished.
- If the disk fails after `limit` has put the new limit in place, it puts the old one back. If that
  fails too, it says that the store may have either.

### Making a store
- An `init` saves the limit first, and then the ranges and the zone. Another finishes its store if
  it agrees with as much as was saved, and settles the rest. What it adds follows its own umask and
  user.
- Zones are compared by name, so `Brazil/East` isn't `America/Sao_Paulo`, and a name's case matters.
- A folded count of 0 is a sign of use too, and either sign is enough even if the other's file can't
  be read. With no sign and no `writers/`, every command fails at a `labels` or `total` that can't
  be read, and names it.
- If `writers` isn't a real folder, or is closed to its user, `init` says so before any other fault.
  If its own umask closes the one that it has made, as 177 does, it exits with 3. That's a failure
  and not a refusal, so what it has made stays.
