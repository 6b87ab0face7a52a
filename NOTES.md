# Notes

## Rules that must always hold
These hold across runs, for any order that's accepted, however it has been edited.

1. No two panels overlap, and none hangs over the edge of its roll.
2. No panel that I'm given to sew crosses a flaw that the order gives or whose report reached the
   run, even one found after it was cut. The exception is a report that follows a line that can't be
   read, since nothing is read after that.
3. No panel is turned against its thread direction.
4. The two panels of a matched pair come from the same roll, even if both have to be recut.
5. Used and remaining millimeters add up to each roll's starting length, and nothing has been cut
   from the remaining part.
6. A bundle has exactly one piece for each panel of its sail, and a table said that it cut each,
   or the order says that one did.
7. Nothing that a table says can crash a run, which would leave used cloth with no report.
8. Every dropped table is in its run's report, and no piece that needs inspecting is listed without
   its mark.
9. A table that has ruined three pieces in a row is never sent another section in that run.
10. However a run ends, going on from the file as it last saved it never lays a panel on cloth that
    a table was sent.
11. Unless a save failed, the saved file has every cut and flaw that the log shows, every mark that
    a logged drop brings, and by the time of the report, all that was done. A run that prints its
    report after a failed save exits with 3, even after Ctrl-C.
12. No panel that I'm given to sew is of the wrong cloth, even after a recut.
13. A run that has a table and isn't stopped ends only when `plan` would lay nothing more on what's
    left. A flaw that comes in the very moment of hanging up still scraps its piece, and the run has
    then stopped early.

## Other rules
These are the ones that neither SPEC.md nor README.md gives.

### The order
- A length, width or position is at most 1,000,000,000 mm, so that no sum or area can overflow.
- An unknown field is refused, in the order or in a table's report.
- Rolls, sails and each sail's panels have distinct names, which are printable and not blank. A sail
  has at least one panel. A pair is two panels of one sail, and a panel is in at most one pair.
- Plain cloth has no name, so `"cloth":"plain"` is another cloth, and `"cloth":null` is refused.
- A flaw may overhang any edge of its roll, so its position may be negative, and it's then shown
  from 0. One that's wholly off the roll is refused. A piece's area is taken exactly as written.
- `sections` needn't agree with `pieces`. It's at most 10^18 more than their number, so that the
  next section's number can't overflow.

### The layout
- Panels may touch each other and a flaw. No margin is added.
- A sail that can't be finished isn't cut. Once its remaining panels don't all fit, none of them is
  laid, and the cloth goes to the other sails.
- An earlier sail's recut may take the room of a later sail, even one that's partly cut.
- The layout tries to keep the good half of a pair, by cutting the other from its roll. If the pair
  moves, the good half is scrapped when the first of the new pair is sent. It isn't scrapped at all
  if the pair has nowhere to go.
- A run looks again for room for the sails that it left out once its plan has run out and no table
  is cutting.
- "No room for" gives a pair's halves in the order of the sail's `panels`, even if one has been cut,
  and the pair's place in `panels` is that of its earlier half. Unused cloth is all that hasn't been
  sent, even if the plan gives it to another sail. A pair with a good half fits by itself if the
  other fits on that roll, or both fit on one.

### Sections
- A section is parted from its roll and carried to a table, so two tables can work on one roll. Its
  whole length counts as used, with any cloth that was skipped to pass a flaw. Offcuts and the cloth
  of scrapped pieces are never laid on again.
- A section that a jam gave back is sent before any new cloth. Of the tables that are waiting, the
  one that has been quiet for longest is served first.
- A piece was cut by the first table that said so. A section that a jam gave back is still the same
  section, so a bad report from a table that got it twice marks the pieces from both visits.

### Tables
- Tables are numbered in the order of `--table`.
- Saying `ready` with a wanted piece uncut breaks the protocol, as does naming a piece outside the
  table's section, or a jam with no section. Repeating a flaw, or a cut in that section, is
  harmless.
- A report is at most 1 MiB with its line ending. A longer one can't be read.
- A line that lacks its ending is judged when its table is lost or the run is about to end, and not
  before. If it's a whole report, it doesn't save its table from being dropped for silence. If it
  isn't, the reason that's given for the drop is that it can't be read.
- A jam counts toward a table's three whichever piece of its section it names, even one that's
  already cut or scrap. There's no limit on jams that ruin nothing. Each run begins the count at 0.
- Time that the run spends suspended or busy doesn't count toward `--patience`.
- A table is dropped once, for the first reason, and isn't called again during that run. Of its
  reports that are read after the drop, only flaws count, and a bad one marks nothing.

### Stopping and saving
- Before a run ends, even by Ctrl-C, it listens for a pause of 20 ms. It gives up on one after about
  a second, or 100,000 reports, and then reads about 16 MiB more from each table at most. That may
  leave a line unfinished.
- The pieces that are still out when a run stops early are reported and saved as scrap.
- If a save fails, or Ctrl-C comes during one, the section that was being saved isn't sent, and the
  log says so. For the marks of a bad report, its table's last section is still the one before.
  After a save fails, no other is tried.

### The log and the report
- The log names each section, cut and flaw as it happens. It doesn't repeat the scrap that an order
  begins with, and there's no warning if it can't be written.
- The report measures the flaws in the remaining cloth from the roll's new end, for the next order.
- A piece that the order gives as `scrap` or `out` has that state's reason, even if it also crosses
  a flaw.
