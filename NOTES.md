# Notes

## Open questions
None.

## Rules that must always hold
These hold across runs, for any order that's accepted, however it has been edited.

1. No two panels overlap, and none hangs over the edge of its roll.
2. No panel that I'm given to sew crosses a flaw that the order gives or whose report reached the
   run, even one found after it was cut. The exception is a report that follows a line that can't be
   read, since nothing is read after that.
3. No panel is turned against its thread direction.
4. The two panels of a matched pair come from the same roll, even if both have to be recut.
5. Used and remaining millimeters add up to each roll's starting length, and nothing has been cut
   from the remaining part.
6. A bundle has exactly one piece for each panel of its sail, and a table said that it cut each,
   or the order says that one did.
7. Nothing that a table says can crash a run, which would leave used cloth with no report.
8. Every dropped table is in its run's report, and no piece that needs inspecting is listed without
   its mark.
9. A table that has ruined three pieces in a row is never sent another section in that run.
10. However a run ends, going on from the file as it last saved it never lays a panel on cloth that
    a table was sent.
11. Unless a save failed, the saved file has every cut and flaw that the log shows, and every mark
    that a logged drop brings.
12. No panel that I'm given to sew is of the wrong cloth, even after a recut.
13. When a saved run prints its report, the file has all that was done, or the exit code is 3.
14. A run that has a table and isn't stopped ends only when `plan` would lay nothing more on what's
    left. A flaw that comes in the very moment of hanging up still scraps its piece, and the run has
    then stopped early.

## Other rules
- Each table listens on a TCP port, and speaks lines of JSON.
- Two tables can work on one roll. A section is parted from its roll and carried to a table, so its
  whole length counts as used from the moment that it's sent.
- A sail that can't be finished isn't cut. Once its remaining panels don't all fit, none of them is
  laid, and the cloth goes to the other sails.
- A panel may come from any roll of its own cloth that it fits. Plain cloth has no name, so
  `"cloth":"plain"` is another cloth, and `"cloth":null` is refused.
- A matched pair can't span two sails.
- Without `--save` nothing is saved. The log names each section, cut and flaw as it happens, and
  cutting waits while nothing reads it. If writing it fails, cutting goes on with no warning.
- A length, width or position is at most 1,000,000,000 mm, so that no sum or area can overflow.
- A table's report is at most 1 MiB with its line ending, which its last one may leave out. An
  unknown field in a report or in the order is refused.
- Rolls, sails and each sail's panels have distinct names, which are printable and not blank. A sail
  has at least one panel, and a panel is in at most one pair.
- A flaw may overhang any edge of its roll, so its position may be negative, and it's then shown
  from 0. One that's wholly off the roll is refused.
- Panels may touch each other and a flaw. No margin is added.
- Cloth that's skipped to pass a flaw goes with the next section, and counts as used. Offcuts and
  the cloth of scrapped pieces are never laid on again.
- The layout tries to keep the good half of a pair, by cutting the other from its roll, but may move
  a pair that a better layout wouldn't. The good half is then scrapped when the first of the new
  pair is sent, and not at all if the pair has nowhere to go.
- Once its plan has run out and no table is cutting, a run plans what's left afresh. So it may cut a
  sail that `plan` left out at the start.
- An earlier sail's recut may take the room of a later sail, even one that's partly cut.
- A section that a jam gave back is sent before any new cloth. Of the tables that are waiting, the
  one that has been quiet for longest is served first.
- Saying `ready` with a wanted piece uncut breaks the protocol, as does naming a piece outside the
  table's section, or a jam with no section. Repeating a flaw, or a cut in that section, is
  harmless.
- A report that's too long is one that can't be read. So is a line that's still unfinished when its
  table is lost or the run ends, and that's then the reason that's given for dropping the table.
- A whole report that lacks only its line ending counts when its table is lost or the run is about
  to end, and not before. It doesn't save its table from being dropped for silence.
- A jam counts toward a table's three whichever piece of its section it names, even one that's
  already cut or scrap. There's no limit on jams that ruin nothing.
- A cut starts a table's count again even if a jam then ruins that same piece.
- A table is dropped once, for the first reason. A bad report after that marks nothing.
- A piece was cut by the first table that said so. A section that a jam gave back is still the same
  section, so a table that gets it twice has the pieces from both visits marked.
- A dropped table isn't called again during that run. Tables are numbered in the order of `--table`.
  Nothing about a table is saved, so each begins the next run with a count of 0.
- Time that the run spends suspended or busy doesn't count toward `--patience`.
- Every report that reaches a run before it hangs up on that table is read, however long the run
  was held up, and even after Ctrl-C, up to any line that can't be read. Of a table that has already
  been dropped, only flaws count.
- A run listens for a pause of 20 ms before it ends. It gives up on one after about a second, or
  100,000 reports, and then reads about 16 MiB more from each table at most. That may leave a line
  unfinished.
- When a run stops early, the pieces that are still out are listed as scrap.
- "No room for" names both halves of a pair, in the order of the sail's `panels`, even if one of
  them has been cut. The pair's place in `panels` is that of its earlier half.
- For "no room for", unused cloth is all that hasn't been sent, even if the plan gives it to another
  sail. A pair with a good half fits by itself if the other fits on that roll, or both fit on one.
- The report measures the flaws in the remaining cloth from the roll's new end, for the next order.
- A piece that the order gives as `scrap` or `out` has that state's reason, even if it also crosses
  a flaw. The log doesn't repeat the scrap that an order begins with.
- A piece's area is taken exactly as it's written. Unlike a flaw, it may not overhang its roll.
- `sections` needn't agree with `pieces`. It's at most 10^18 more than their number, so that the
  next section's number can't overflow.
- A run that ends with its report saves the pieces that were still out as `scrap`.
- A section that's being saved when the save fails, or when Ctrl-C comes, isn't sent, and the log
  says so. Its table's last section is still the one before, for the marks of a bad report.
- After a save fails, no other is tried. The exit code is then 3, even after Ctrl-C.
- A save fails if anything else has changed the file since the last one, so that neither an edit nor
  another run's work is overwritten. A file that has been removed is written again. The run also
  looks for both just before it sends a section and before its report, but not while it only waits.
