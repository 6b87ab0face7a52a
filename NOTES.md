# Notes

## Open questions
- **Should a cut still start a table's count again if a jam then ruins that same piece?** Taken as
  yes, as the owner's rule has it. But a table that reports each piece cut and then ruined is never
  dropped, and can use up the cloth. The alternative is to take that cut back.

## Rules that must always hold
1. No two panels overlap, and none hangs over the edge of its roll.
2. No panel that I'm given to sew crosses a known flaw, even one found after it was cut.
3. No panel is turned against its thread direction.
4. The two panels of a matched pair come from the same roll, even if both have to be recut.
5. Used and remaining millimeters add up to each roll's starting length, and nothing has been cut
   from the remaining part.
6. A bundle has exactly one piece for each panel of its sail, and a table said that it cut each.
7. Nothing that a table says can crash a run, which would leave used cloth with no report.
8. Every dropped table is in the report, and no piece that needs inspecting is listed without its
   mark.
9. A table that has ruined three pieces in a row is never sent another section.

## Other rules
- Each table listens on a TCP port, and speaks lines of JSON.
- Two tables can work on one roll. A section is parted from its roll and carried to a table, so its
  whole length counts as used from the moment that it's sent.
- A sail that can't be finished isn't cut. Once its remaining panels don't all fit, none of them is
  laid, and the cloth goes to the other sails.
- All rolls are the same cloth, so any panel may come from any roll that it fits.
- A matched pair can't span two sails.
- A run needn't survive a crash. Nothing is saved, but the log names each section, cut and flaw as
  it happens.
- Cutting waits while the log can't be written, since the log is the only record if the run dies.
- A length, width or position is at most 1,000,000,000 mm, so that no sum or area can overflow.
- A table's report is at most 1 MiB with its line ending, which its last one may leave out. An
  unknown field in a report or in the order is refused.
- Rolls, sails and each sail's panels have distinct names, which are printable and not blank. A sail
  has at least one panel, and a panel is in at most one pair.
- A flaw may overhang any edge of its roll, so its position may be negative, and it's then shown
  from 0. One that's wholly off the roll is refused.
- Panels may touch each other and a flaw. No margin is added.
- Cloth that's skipped to pass a flaw goes with the next section, and counts as used. Offcuts and
  the cloth of scrapped pieces are never laid on again.
- The good half of a pair is kept if the other can be cut from its roll, unless setting that room
  aside would cost a sail. Otherwise it's scrapped when the first of the new pair is sent, and not
  at all if the pair has nowhere to go.
- An earlier sail's recut may take the room of a later sail, even one that's partly cut.
- A section that a jam gave back is sent before any new cloth. Of the tables that are waiting, the
  one that has been quiet for longest is served first.
- Saying `ready` with a wanted piece uncut breaks the protocol, as does naming a piece outside the
  table's section, or a jam with no section. Repeating a flaw, or a cut in that section, is harmless.
- A report that's too long, or is cut short by a hang-up, is one that can't be read.
- A jam counts toward a table's three whichever piece of its section it names, even one that's
  already cut or scrap. There's no limit on jams that ruin nothing.
- A table is dropped once, for the first reason. A bad report after that marks nothing.
- A piece was cut by the first table that said so. A section that a jam gave back is still the same
  section, so a table that gets it twice has the pieces from both visits marked.
- A dropped table isn't called again during that run. Tables are numbered in the order of `--table`.
- Time that the run spends suspended or busy doesn't count toward `--patience`.
- Before a run ends, even by Ctrl-C, it reads the reports that have reached it. That takes a
  second or two at most.
- When a run stops early, the pieces that are still out are listed as scrap.
- "No room for" names both halves of a pair, in the order of the sail's `panels`, even if one of
  them has been cut.
- The report measures the flaws in the remaining cloth from the roll's new end, for the next order.
