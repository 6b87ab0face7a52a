# Reviews

## 2027-01-07, of 6b98236

**What I tried,** with the built program on real sockets:

- 500 random orders with up to three cloths, each run four times from its saved file, with flaws,
  jams, hang-ups, bad reports, Ctrl-C and kills. No bundle had a piece that overlapped another,
  crossed a flaw, was turned, was of the wrong cloth or was on a different roll from its mate.
- Saving through links, editing the file during a run, and two runs at once on one file.
- Orders that were cut short, doubled or deeply nested, odd names, and the largest sizes.
- Plans of up to 20,000 panels (under a second), and runs of up to 6,000 (7 seconds).
- Tens of thousands of small orders, planned again after each row or with a second cloth added.

Below, sizes are length by width in mm, with the thread along the length.

### Bugs, worst first

**1. A good half of a pair is scrapped without need, if another pair has to move.** Plan this order,
or run it with `--save`:

    {"rolls": [{"name": "A", "length": 2000, "width": 900, "used": 1000},
               {"name": "B", "length": 9000, "width": 1000},
               {"name": "C", "length": 2000, "width": 900, "used": 1000, "cloth": "heavy"},
               {"name": "D", "length": 2000, "width": 600, "cloth": "heavy"}],
     "sails": [
      {"name": "main", "panels": [
        {"name": "foot", "length": 1000, "width": 900, "thread": "length"},
        {"name": "patch", "length": 1000, "width": 900, "thread": "length", "cloth": "heavy"}]},
      {"name": "jib", "pairs": [["port", "starboard"]], "panels": [
        {"name": "port", "length": 1000, "width": 900, "thread": "length"},
        {"name": "starboard", "length": 1000, "width": 900, "thread": "length"}]},
      {"name": "storm", "pairs": [["port", "starboard"]], "panels": [
        {"name": "port", "length": 1000, "width": 600, "thread": "length", "cloth": "heavy"},
        {"name": "starboard", "length": 1000, "width": 600, "thread": "length", "cloth": "heavy"}]}],
     "pieces": [
      {"piece": 1, "sail": "jib", "panel": "port", "roll": "A", "state": "cut",
       "area": {"along": 0, "across": 0, "length": 1000, "width": 900}},
      {"piece": 2, "sail": "storm", "panel": "port", "roll": "C", "state": "cut",
       "area": {"along": 0, "across": 0, "length": 1000, "width": 600}}]}

- Right: piece 1 is kept, with jib/starboard on A and main/foot on B. NOTES.md says that the good
  half "is kept if the other can be cut from its roll, unless setting that room aside would cost a
  sail", and that costs none. Only the storm's pair has to move, since main/patch needs roll C.
- Seen: main/foot takes the rest of A, and both of the jib's halves are cut again on B. The report
  scraps `piece 1 (jib/port): its pair moved to another roll`. Without the storm, which shares no
  cloth with the jib, piece 1 is kept.

**2. "No room for" names a panel that fits, when another cloth is the one that's short.**

    {"rolls": [{"name": "A", "length": 4000, "width": 900},
               {"name": "B", "length": 3000, "width": 900}],
     "sails": [{"name": "jib", "panels": [
        {"name": "foot", "length": 3000, "width": 900, "thread": "length"},
        {"name": "head", "length": 2000, "width": 900, "thread": "length"},
        {"name": "luff", "length": 2000, "width": 900, "thread": "length"},
        {"name": "patch", "length": 500, "width": 400, "thread": "length", "cloth": "heavy"}]}]}

- Right: `no room for patch`, since no roll is heavy. That name is all that tells the owner which
  cloth to add, and they called it a fault when it blamed the half of a pair that fits.
- Seen: the plan and the report both say `no room for luff`, which is plain. Adding 50 m of plain
  cloth doesn't help. Adding only a heavy roll, 1000 by 900, lays the whole sail, with luff on A.
  It also blames luff if there's a heavy roll that's too short, 400 by 900.

**3. Cutting goes on when the log can't be written.** Run any order that fits, without `--save`, and
with its log on a full disk: `run order.json --table … 2>/dev/full`.

- Right: no section is sent. NOTES.md says "Cutting waits while the log can't be written, since it
  may be the only record if the run dies."
- Seen: every section is sent, and the run exits 0 with no word of the lost log. When I killed such
  a run after its second section, there was no record of the 4000 mm that it had used.

### For the owner to decide

README.md or NOTES.md allows each of these, but each could cost you a sail or some cloth.

- **Stopping and going on can lose a sail, though no cloth was lost.** Rolls A and B are 5000 and
  4000 by 1400. The main has 500 by 900, 3000 by 1200 and 1000 by 1200. The jib is a pair, 2500 by
  400 and 2000 by 1200. An unbroken run cuts both. Press Ctrl-C once section 1 is cut and go on, and
  the main takes the room of the jib's second half. It was 1 of 18,000 random orders that fitted.
  Should going on keep a fit that the run had?
- **A half-cut sail is left out, though everything fits.** In bug 1's order, keep only main/foot,
  the jib, piece 1 and rolls A and B. With B 2000 long, both sails are laid, on just 1000 mm of B.
  With B 1999 long, the jib has "no room".
- **One cloth can cost another a sail.** In bug 2's order, take out the patch. Add heavy rolls of
  3000 by 1400 and 4000 by 900, and two heavy sails of one panel each, 3000 by 900 and then 2000 by
  1400. The last is left out, though an order for each cloth cuts all three.
- **Short panels don't lie end to end beside a long one.** A sail with one panel of 6000 by 700 and
  six of 1000 by 700 is left out of a roll of 7000 by 1400, though 6000 mm would hold it.
- **A flawed piece can be ready with no mark, and exit 0.** `Dropped tables:` is the only hint. I
  saw it when a table cut a piece and then began a flaw report, but its connection was reset or it
  fell silent before the line ended. I saw it too when a table with its next section sent a blank
  line, and then a well-formed flaw in the piece before, which was never read. Should an unfinished
  line mark pieces, and should flaws that follow a bad line be read?
- **A table that reports each piece cut and then ruins it** used 8000 mm of a 10000 mm roll, and
  finished nothing. You've settled this one, and it's as README.md says.
- **A pair of two cloths** gets "no room for the pair" with plenty of both, so it reads as if a roll
  would help. This is the open question in NOTES.md.

## 2027-01-07, of c2feb78

A second look at the same code, where the review above didn't go. Its bugs aren't repeated here.

**What I tried,** with the built program on real sockets:

- The end of a run: removing or replacing its saved file, holding up its log, and suspending it.
- 11,474 small random runs with flaws, and 1,500 of 48 panels, each followed by `plan` on its saved
  file to check the report's "no room".
- Tables that never answer a call, wait five minutes for a section, don't read, or put escapes and
  line breaks in a report. `nohup`, closed standard streams, and the largest `--patience`.
- Wrong types, nulls and repeated fields in an order, invisible names, and an order from a pipe.
- Saved runs of 2,000 to 6,000 panels on 500 remnants, one roll with 700 flaws, or 200 tables. The
  slowest took 16 seconds.

Sizes are length by width in mm, with the thread along the length. Both bugs use one table, and:

    {"rolls": [{"name": "A", "length": 5000, "width": 900}],
     "sails": [{"name": "jib", "panels": [
        {"name": "foot", "length": 2000, "width": 900, "thread": "length"}]}]}

### Bugs, worst first

**1. A run can end with its saved file gone or out of date, and say nothing.** Start
`run order.json --save order.json`. The table says `ready`, gets section 1 and says that piece 1 is
cut. Once that's logged, write the original order over order.json, as an editor that had it open
would. Then the table says `ready`.

- Right: the run says that it can't be saved, and exits 3, as it does if the file is replaced just
  before the cut. README.md says that no report is printed until the file has what was done, and
  NOTES.md's rule 10 is that going on never lays a panel on cloth that a table was sent.
- Seen: the usual report, no warning and exit 0. The file has no used cloth and no pieces. Going on
  from it sends section 1 again, from roll A at 0-2000 mm, which has already been cut.
- With `--save saved.json`, remove that file at the same point. NOTES.md says that it "is written
  again", but the run exits 0 and there's no file.
- It isn't only after the last cut. There's no warning either if the file is replaced while the
  table is clearing a jam that ruined its piece, and the run is then stopped by Ctrl-C. And a
  section that a jam gave back is sent again while the file is missing.

**2. A flaw that reaches a run which is held up at its very end is never read, so the flawed piece
is listed as ready.** Send the log to a pipe, as for a pager. The table cuts piece 1, and the pipe
is then full. The table says `ready`, and 5 ms later reports a harmless flaw at 4000-4010 mm along.
A second later, still connected, it reports a flaw at 5-10 mm along and across, inside piece 1. Two
seconds after that, read the pipe.

- Right: piece 1 is scrap, since it crosses a flaw. NOTES.md says "Before a run ends, even by
  Ctrl-C, it reads the reports that have reached it." It is scrapped if the pipe fills one line
  sooner.
- Seen, 5 times of 5: the jib is ready with piece 1, with no mark, no dropped table and exit 0. The
  second flaw isn't in the log, the report or the saved file.
- It's the same after Ctrl-C with a full pipe, if a cut comes 5 ms after the signal and the flaw a
  second later. It's also the same with no pipe, if the run is suspended 6 ms after the last `ready`
  and the flaw comes before it's resumed: lost 20 times of 20, and never without the suspension.
- Each of these has to begin within a few milliseconds, so it should be rare. But the flaw may then
  come at any time while the run is held up.

### For the owner to decide

README.md or NOTES.md allows the first two. The third belongs with bug 2 of the review above.

- **A run can end with "no room" for a sail that fits on what's left.** Roll A is 5000 by 1400, and
  B is 2000 by 900. The first sail has a pair of 2000 by 400 and a panel of 2000 by 700. The second
  is a pair of 3000 by 400. With no flaw or jam, the report says `no room for the pair`, and that A
  has 3000 mm left. `plan saved.json`, with nothing changed, lays that pair on A. So you might buy
  a roll that you don't need. It was 2 of the 11,474 small runs, and none of the larger ones. Should
  a run try once more before it ends?
- **A table that finds a flaw in every piece uses up all the cloth,** as one with a dirty camera
  might. With two rolls of 10000 by 900 and the jib above, it was sent all 20 m, finished nothing
  and wasn't dropped. Only jams count toward a table's three. Should flaws have a limit too?
- **"No room for" can name the wrong panel with just one cloth.** In that bug's order, make the
  patch plain and 500 by 1000, which is wider than both rolls. The plan still blames luff, so you'd
  add length when you need width.
