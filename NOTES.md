# Notes

## What must always hold
1. A count or a timing that a report has shown, for any day or for all, is never lower in a later
   report of the same days, whatever is killed meanwhile.
2. Nothing is counted twice, on any day, even if a fold is killed or a report runs during one.
3. What a writer has written is counted, whether it's alive, has finished or was killed.
4. An operation is shown as under way only while its writer is alive.
5. A step never shows more labels than the store's limit now allows, and the rest still add to its
   total.
6. A duration is counted in exactly one timing range, the one that it lies in.
7. No script's umask changes who can report on a store or fold it. A script that root runs never
   stops anyone's reports or folds, even if it's killed as it starts.
8. No name of more than 200 bytes gets into a store. One that's already there keeps its place and
   its figures.
9. Every count and duration is on exactly one day, or is undated, and never moves. So the periods of
   a whole report add up exactly to the plain one.
10. A store that an older version made keeps every figure, as undated. An older copy of the program
    never strips a store's days.
11. Once `limit` has succeeded, the store has that limit until it's set again, even after a power
    cut.
12. A `limit` that's killed leaves the old limit or the new one, and a store that works.
13. An `init` that's refused changes nothing, and none hides the loss of `writers/` from a store
    that shows use.
14. A backup taken as README.md says has every figure that was reported before it began, and counts
    nothing twice. So a fold has to hold an flock on `writers/`, and whoever saves `labels` one on
    the store's folder.
15. `init` exits with 0 only if the store has a `writers` folder that the other commands accept. No
    command follows a link in its place, or removes or replaces what's there.

## Other rules
- A line counts once its writer has written it, which it does as soon as the line arrives. Lines
  that are still in the pipe when the writer itself is killed are lost.
- A writer ignores SIGHUP, SIGINT, SIGQUIT and SIGTERM, unless its input is a terminal, since it
  gets whichever of those its script does. It ends when its input does, or by SIGKILL, so a plain
  `kill` doesn't stop it.
- A power cut keeps what a report has shown, and all that a writer with exit code 0 or 1 recorded.
- Nothing is promised of a disk that loses data. If a sync of a writer's file fails, the command
  that meets it exits with 3, but Linux goes on serving the lost bytes from memory. So a later
  report may show them, and one after that may not.
- Nothing is promised of a writer's file that's deleted, cut between two lines or restored by hand,
  and there's no warning. A folded one that's put back from a backup counts twice.
- A wrong line is named on standard error and skipped, and the rest are recorded. A blank one is
  ignored. A last line with no newline is wrong, since it may have been cut short.
- An `end` is wrong unless the same writer has a `begin` open for that step and label. Neither one
  adds to a count or a timing.
- A step or a label is one word of UTF-8 that doesn't start with `(`. Names are compared byte for
  byte, so `Pix` and `pix` are two labels.
- A line whose step or label has more than 200 bytes is wrong, even if the store already has that
  name. Its message gives the limit and not the name. If its form, N or duration is wrong too, the
  message is about that instead.
- The allowed number of labels is for each step, and steps have no limit in number. The first labels
  to arrive while there's room get the places, for good.
- Counts, timings and operations under way share a step's places for labels. A label arrives with
  each `count` (even of 0), `time` or `begin`. An `end` or a wrong line takes no place.
- An operation that began in `(overflow)` stays there until it ends, even if its label gets a place
  meanwhile. An `end` closes its writer's oldest operation with that step and label.
- If the disk fails after `limit` has put the new limit in place, it puts the old one back. If that
  fails too, it says that the store may have either.
- An older copy's writer never undoes a new limit, or goes over it. If it's running when the limit
  is raised, it may go on using `(overflow)`, and miscount its operations under way until it ends.
- A writer's lines give the same report however the pipe cuts them.
- N is from 0 to 2^63 - 1. A duration is rounded down to a microsecond.
- A writer that can't record says so at once, and stops being alive. It reads and drops the rest of
  its input, so that its script isn't killed by SIGPIPE. So does one whose command line is wrong,
  but not one that can't start a thread.
- A writer can't record once its file or `writers/` has been removed, moved or replaced. It finds
  that out at its next line. Nor can it once `labels` is lost or damaged, if a line's label has no
  place.
- A writer is alive while its input is open, so a script's background child that inherits the pipe
  keeps it alive, and a killed script's operations under way. A suspended writer is alive too.
- Anyone may start a fold, and nothing folds by itself. Folds wait for one another, and for a
  backup.
- A writer waits only to give a new label its place, and only for `init`, `limit`, a backup or
  another writer that's doing the same. It may wait for ever, as when that one is suspended, and so
  may `limit`.
- A writer's file takes the nine read, write and execute bits of `ranges`, and not its setuid,
  setgid or sticky bit, or its ACL. A writer that can't set them can't record.
- A writer that Linux won't let give its file the owner or the group of `ranges` says nothing of it.
  If the attempt fails in another way, as on a bad disk or over a quota, it can't record.
- A writer that's starting, or is killed or fails at any moment of its start, makes nobody's report
  or fold fail. It may leave an empty `.new` file, which stays until a fold that may open
  and remove it.
- A store's timing ranges and zone can't be changed after `init`. Zones are compared by name, so
  `Brazil/East` isn't `America/Sao_Paulo`, and a name's case matters.
- A line that arrives in pieces is read when its newline is. That settles its day, and which day is
  tomorrow, however long its writer then waits.
- The time after `at` is one word of strict RFC 3339, so its offset is like `-03:00`, and not
  `-0300` or `-03`. A second of 60 is accepted only at 23:59 UTC on any June 30 or December 31, and
  is on the day of the second before it.
- If a line's `at` time is wrong, the message is about that, whatever else is wrong with the line.
- A report reads the clock once, as it starts. It needs `ranges`, which has the zone, only if it has
  `--from`, `--to` or `--by`.
- DAY may be any date that exists, even one before 2000 or after tomorrow.
- A `--by` report with no periods is the first table's heading alone, or `{"periods":[]}`.
- An older copy's `report`, `fold` and `init` may exit with 3 once a store has days. Its `record`
  still works, and is undated, unless the store's zone isn't the default. Then it exits with 3 too.
  One from before commit 515b26f shows nothing under way.
- A report leaves out the timing ranges that are empty. In JSON, their ends are in microseconds, and
  an open end is null.
- A damaged line in a writer's file, such as a power cut may leave, is left out, with a warning and
  exit code 1. A fold removes that file like any other, which ends the warnings. It warns before it
  removes anything, so even a fold that's killed or fails can't drop the line silently.
- A dead writer's last line is damaged if it has no newline, even if a kill or a full disk cut it.
- If `total` is missing or damaged, `report`, `fold` and `init` fail, and never start it from zero.
  Nor does `init` replace lost `labels` or `ranges`, unless it takes the store for unfinished.
- A store shows use if a label has a place, or the total has a figure, even a count of 0. Without
  `writers/`, either sign is enough. If there's neither, and `labels` or `total` can't be read,
  every command fails and names that file.
- If `writers` isn't a real folder, or is closed to its user, `init` says so before any other fault.
- An `init` whose own umask closes the `writers` that it has made, as 177 does, exits with 3. That's
  a failure and not a refusal, so what it has made stays.
- An `init` saves the limit first, and then the ranges and the zone. Another finishes its store if
  it agrees with as much as was saved, and settles the rest. What it adds follows its own umask and
  user.
