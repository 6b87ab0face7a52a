# sailcut

Lays a sail order's panels in rows along rolls of cloth, and sends each row as a section to the next
free cutting table. As the tables report cuts, flaws and jams, it lays out the rest again and finds
room for recuts. It ends with a report of the bundles that are ready for sewing, the incomplete
sails, the scrap, the cloth left on each roll and any tables that were dropped. A run can be saved
as it goes, and continued later.

## Running it

Build it with `stet build`, which writes tmp/main. To see the layout without cutting anything:

    tmp/main plan examples/order.json

To cut the order on two pretend tables, which find flaws and jam:

    tmp/main table --listen 127.0.0.1:7001 --flaws examples/flaws.json &
    tmp/main table --listen 127.0.0.1:7002 --flaws examples/flaws.json --jam-every 4 &
    tmp/main run examples/order.json --table 127.0.0.1:7001 --table 127.0.0.1:7002

Progress goes to standard error, and the report to standard output. The exit code is 0 if every sail
is complete, 1 if any isn't, 2 for a wrong command line or order, and 3 if the report couldn't be
written or a save failed during the run. Ctrl-C stops the run, which still prints the report, and
then ends by that signal (130). A second Ctrl-C ends it at once, and the report may be lost.

The run waits whenever nothing is reading its progress, as in a pager, and for each save. If it's
still waiting 10 seconds after Ctrl-C, it ends with no report. **If the log fails, as on a full
disk, cutting goes on, so only `--save` is a sure record.**

## The order

    {"rolls": [{"name": "A", "length": 14000, "width": 1400,
                "flaws": [{"along": 1200, "across": 0, "length": 40, "width": 90}]}],
     "sails": [{"name": "main", "pairs": [["port", "starboard"]], "panels": [
                {"name": "port", "length": 450, "width": 600, "thread": "width"},
                {"name": "starboard", "length": 450, "width": 600, "thread": "width"}]}]}

Sizes are whole millimeters, and include any seam allowance. A panel's `thread` names the side that
has to lie along the roll. `along` is measured from the roll's free end as it was before any was
used, and `across` from its left edge. `flaws` and `pairs` are optional. If cloth is short, sails
that are listed earlier get it first.

A sail that's left out is shown with a panel, or both halves of a pair, that has no room. It's the
earliest in `panels` that fits on no roll's unused cloth even by itself. Failing that, it's of a
cloth that's short, in that an order for just that cloth would leave the sail out. Failing both,
it's the one that the layout first got stuck on.

A run may yet cut a sail that the plan left out. Unless it's stopped or loses every table, it ends
only when `plan` would lay nothing more on the cloth that's left.

A roll and a panel may each name a `cloth`. Those that name none are plain cloth:

    {"rolls": [{"name": "A", "length": 5000, "width": 1400},
               {"name": "B", "length": 3000, "width": 900, "cloth": "heavy"}],
     "sails": [{"name": "jib", "panels": [
                {"name": "foot", "length": 2000, "width": 900, "thread": "length"},
                {"name": "patch", "length": 500, "width": 400, "thread": "length",
                 "cloth": "heavy"}]}]}

A panel is laid and recut only on a roll of its own cloth, so a plain panel needs a plain roll.
Names have to be exactly the same, so `Heavy` isn't `heavy`. If a panel's cloth runs short, or no
roll has it, its sail is left out. An order is refused, even a saved one, if a pair's halves are of
different cloths, since no roll could take both. The plan and the report's `Cloth:` give a roll's
cloth after its name, as in `B (heavy)`.

## Saving a run, and going on

    tmp/main run examples/order.json --save saved.json --table 127.0.0.1:7001

This keeps saved.json as an order that says what's been done, with every known flaw. The file has to
be new, or be the order itself. If it's neither, or can't be written at the start, no table is
called and the exit code is 2. No section is sent, nothing that a table did is logged and no report
is printed until the file has it. The file is always whole, even after a power cut, unless it's on a
disk with no journal, such as FAT.

If the cloth ran short, add a roll to the `rolls` in saved.json once the run has ended, with its
`cloth` unless it's plain:

    {"name": "C", "length": 9000, "width": 1400}

Then see what's still to be cut, and go on:

    tmp/main plan saved.json
    tmp/main run saved.json --save saved.json --table 127.0.0.1:7001

You can add a sail or a flaw in the same way. Measure a flaw from the roll's *original* free end,
which is `used` more than from its new one. An order that has any pieces can only be run with
`--save`. Only what's missing is laid, on unused cloth and by the rules for recuts, and the numbers
go on from the old ones. The report and the exit code cover the old pieces too, with their marks,
but `Dropped tables:` covers only this run.

Three optional fields say what's been done, and you can write them by hand too:

- A roll's `used` is the millimeters that have been taken from it, from 0 to its length.
- `sections`, beside `rolls`, is how many sections have been made.
- `pieces`, beside `rolls`, lists the pieces so far, numbered from 1 in order, as in
  `{"piece":1,"sail":"jib","panel":"foot","roll":"A","area":{…},"state":"cut"}`. A state is `cut`,
  `inspect` (cut and marked), `out` (not yet reported) or `scrap`.

A piece that's `out`, or that crosses a flaw, becomes scrap. The other `cut` and `inspect` pieces
are good. The order is refused, naming the first piece at fault by its place in the list, if that
piece:

- is misnumbered, or names an unknown sail, panel or roll;
- isn't its panel's size, lying with the thread;
- goes outside its roll's width or used part, or overlaps an earlier piece, even scrap;
- is good, and its roll isn't of its panel's cloth;
- is good, and an earlier good piece has the same panel, or is its mate on another roll.

**A section that was made but never sent still counts as used,** and its pieces are scrap. That
happens if a run is stopped or killed between saving a section and sending it. If it's the save that
fails, the report counts that section, though the file may not.

If a save fails, the run says why, sends no more sections and stops as for Ctrl-C, with exit code 3.
The file still has all the cloth that was sent, but it may lack the last cuts, flaws and marks. So
bring it up to date from the log and the report before you go on. A save also fails if you or
another run have changed the file since the last one, so don't edit it while a run is using it. The
run checks for that at each save, and again before each section and the report. It leaves your file
alone, which may then lack cloth that was sent. A file that has been removed is written again.

## What a table says

The run connects to each table by TCP, and both send one JSON object on each line. A *piece* is one
attempt at a panel, so a recut has a new number. An `area` is written like a flaw in the order.

| From | Message | Meaning |
|-|-|-|
| table | `{"type":"ready"}` | Send a section. Say it once on connecting, and once after each section or cleared jam. |
| run | `{"type":"section","section":1,"roll":"A","from":0,"to":450,"pieces":[{"piece":1,"sail":"main","panel":"port","area":{…}}]}` | Cut these pieces from this part of the roll. |
| run | `{"type":"skip","piece":1}` | That piece is no longer wanted. It does no harm if it's cut anyway. |
| table | `{"type":"cut","piece":1}` | That piece has been cut. |
| table | `{"type":"flaw","roll":"A","area":{…}}` | A flaw, on any roll and at any time. The table may leave the pieces that cross it. |
| table | `{"type":"jam","ruined":1}` | The table gives its section back, for the next free table to finish. `ruined` is optional. |

The run hangs up when it's over. Every report that has reached it by then counts, however long it
was held up, though a table that never pauses may be cut off. **But nothing is read after a line
that can't be read,** even a flaw.

The run drops a table that can't be reached in about 10 seconds, hangs up, breaks this protocol, or
says nothing for `--patience` (30 minutes) unless it's waiting for a section. The pieces which that
table hadn't reported are recut from new cloth. The report ends with each dropped table, and the
reason that the log gives.

A table is also dropped at its third jam in a row that names a ruined piece, even if it's the last
table. Its count starts again only when it cuts a piece that's still wanted. The rest of its section
goes to the next free table, as after any jam. **A cut starts the count again even if a jam then
ruins that piece.** So a table that reports each piece cut and then ruins it is never dropped, and
can use up the cloth. **Flaws never drop a table,** so one that finds a flaw in every piece can too.

A report that can't be read, or that breaks the protocol, may have been about a flaw. So when a
table is dropped for one, each piece that it cut from the last section it was given is marked
`inspect before sewing`, unless it's scrap. Marked pieces aren't recut, and don't change the exit
code. **Pieces from earlier sections aren't marked,** even if the table had cut nothing from its
last one. A table that says `ready` is often given its next section at once.

A line that's still unfinished when its table is lost, or when the run ends, is a report that can't
be read. But a whole report that lacks only its line ending counts.

## What's proved, and what's only tested

The proofs take the order's word for what's been done, and a table's word for what it cut. They
can't tell if a saved file has been edited to say something that isn't so.

**The order** (src/orders.stet):

- Apart from its pieces, an order whose fields can be read is refused only for these faults, and
  always for them: a repeated name, a sail with no panels, a pair that isn't two of its sail's
  panels, a panel in two pairs, a pair of two cloths, a flaw that's off its roll, more used than a
  roll's length, or too many sections to number.
- An accepted order has just the file's rolls, sails, panels and pairs, with their cloths.
- A flaw that overhangs the left edge or the free end is trimmed to just the cloth that it covers.

**What's been done** (src/progress.stet):

- An order's pieces are accepted exactly when none has a fault listed under "Saving a run, and going
  on". The run begins with just those pieces, each good or scrap as described there, and with the
  order's used cloth and flaws. So the rules below also hold when you go on from a saved file.
- When the ledger is turned back into an order for saving, that order has every `cloth`, all the
  used cloth, and every flaw and piece. A piece is given as cut exactly when it's recorded as cut,
  and is marked if it's on the list of pieces to inspect.

**The ledger** (src/ledger.stet) records every piece before a table gets it:

- No two pieces overlap, and none hangs over its roll or is turned against its thread direction.
- Recording a flaw scraps every piece that crosses it, cut or not, and no other. No flaw is
  forgotten.
- Every piece that isn't scrap, and so every piece in a bundle, is on a roll of its panel's cloth.
- A panel has at most one piece that isn't scrap, and those of a matched pair are on the same roll.
- Used and remaining millimeters add up to each roll's starting length, neither is negative, and
  every piece lies in the used part.
- Recording a row adds just that row's pieces, none of them yet cut. It scraps only the pieces that
  they replace, and uses only that roll, only as far as the row's end.
- Recording a cut or a scrap changes no other piece. No piece ever moves, and scrap stays scrap.
- A sail has a bundle exactly when each of its panels has a piece that's recorded as cut and isn't
  scrap, and the bundle holds one such piece for each panel and nothing else.

**The layout** (src/layout.stet and src/strip.stet) chooses where the panels go. In every row that a
run takes from it, each panel is on unused cloth of its own kind, within the roll, and clear of the
other panels and of every recorded flaw.

**The foreman** (src/foreman.stet) decides what each table does next. For any reports that have been
read, in any order:

- A piece counts as cut exactly when it isn't scrap, and either the order gives it as cut or a table
  reported it cut while it had that section. If that table says that a jam ruined it, it's scrap.
- A flaw on one of the rolls is recorded, even if its table was dropped after the report was read.
- A section's message is addressed to the table that's recorded as having it. Its pieces have the
  ledger's names and places, lie on cloth that counts as used, and cross no known flaw.
- Cloth is used only in making a section, and is just that section's length.
- Once sections have been handed out, no table is left waiting while there's a planned row or a
  jammed section for it. The tables that have been quiet for longest are served first.
- A table's count of ruined pieces goes up with each jam that names a piece of its section, starts
  again when it cuts one that's still wanted, and changes in no other way.
- A report drops its table exactly when it breaks the protocol or brings that count to three, and
  drops no other table. A dropped table stays dropped, and is never given another section.
- While any table is left, the work counts as finished only if a new layout would lay nothing on the
  cloth that's left. That `plan` on the saved file then lays nothing is only tested.
- The run ends with a list of every dropped table and its reason, and of no other table.
- A piece is on the list to inspect exactly when the order marks it, or a table cut it from its last
  section and was then dropped for a bad report. The report's line for such a piece ends with the
  mark.
- If a run stops between making a section and sending it, taking that section back leaves no
  section to be sent, and changes no piece and no used cloth. Its table's last section is again the
  one before.

None of that code, nor the code that makes the report's text, can crash, as long as memory lasts and
the foreman is given the number of a table that exists.

**Where the proofs stop.** The rest is only tested:

- That the layout finds room, serves earlier sails first, and plans each sail whole and each panel
  once. The proofs would allow a layout that planned nothing, or one that never finished.
- That no good piece is scrapped without need, as when a pair moves, a table is dropped or a run
  stops.
- When a table counts as waiting, how long it has been quiet, and when it's dropped for its silence,
  its connection or a report that can't be read. That includes what becomes of an unfinished line.
- That each new or jammed section is sent, and which pieces a table is told to skip.
- Carrying reports and messages between the right table and the foreman (src/floor.stet), and
  reading the last of them before the run hangs up. A flaw is known only once its report is read.
- Saving (src/save_file.stet and src/floor.stet): that each save is given the latest ledger and
  marks, that the file is written before anything is sent, logged or reported, that it's still there
  for each section and the report, that it reads back as the same order, and what happens when a
  save fails.
- Which piece and which fault a refusal names.
- The messages' JSON, and the order's field names.
- What the log, the plan and the report say, including which lines they have and which panel is
  named as having no room. The exit code and the pretend table.

src/shift.tests plays random runs, and judges the messages and the printed report a millimeter at a
time, without the ledger. Some are killed, and go on from what they'd have saved, perhaps with a
panel's cloth changed. src/main.tests adds network faults, failing disks and power cuts, and test/
uses real sockets.

The layout is greedy. It puts each panel where it takes the least cloth, and if that leaves a sail
out, it tries filling the narrowest rolls first, and then the shortest. So it may use more cloth
than the best layout would, or miss a fit, even with a tenth of the cloth to spare. Each try treats
all cloths alike, so now and then it misses a fit that a separate order for each cloth would find. A
row is as long as its longest panel, and panels never lie end to end within one. **It may also scrap
the good half of a pair that a better layout would keep, or lose a fit after going on** from a saved
file, even one that the first run had.

With frequent flaws and jams and too little cloth, a run of 2,000 panels takes a second or two of
computing, and one of 6,000 about twenty. Each save writes the whole file, which is 2 MB for that
one, so with `--save` it takes about half as long again.
