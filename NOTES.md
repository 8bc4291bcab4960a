# Notes

## Open questions
SPEC.md is a brief, so these were decided without the owner.

- **Is the allowed number of labels for each step, or for the whole store?** It's for each step, so
  that one noisy step can't push the others into overflow. Steps themselves have no limit.
- **Which labels get the places?** The first to arrive, for good. Choosing the largest would move a
  label into overflow later, and its figure would fall.
- **Does "never fall" cover a power cut?** It's taken to. A report syncs what it's about to show.
- **And a disk that loses data?** It isn't taken to. If a sync of a writer's file fails, the command
  that meets it exits with 3, but Linux goes on serving the lost bytes from memory. So a later report
  may show them, and one after that may not. Ruling that out would cost writers a sync for each batch.
- **Who starts a fold?** Anyone, by a command. Nothing folds by itself.

## What must always hold
1. A figure that a report has shown is never lower in a later report, whatever is killed meanwhile.
2. Nothing is counted twice, even if a fold is killed or a report runs during one.
3. What a writer has written is counted, whether it's alive, has finished or was killed.
4. An operation is shown as under way only while its writer is alive.
5. A step never shows more labels than allowed, and the rest still add to its total.
6. A duration is counted in exactly one timing range, the one that it lies in.
