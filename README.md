# sailcut

sailcut is a command that directs the cutting in a sail loft. You give it an order, which lists
your rolls of cloth and the panels of each sail. It lays the panels in rows along the rolls, and
sends each row, as a *section*, to the next cutting table that's free. When a table reports a flaw
or a jam, it lays out the rest again and finds room for the recuts. At the end it tells you which
sails are ready for sewing, which are incomplete, what's scrap and how much cloth is left.

## A first run

Build it with `stet build`, which writes tmp/main. The order in examples/order.json has two sails
and two rolls. This shows where its panels would go, without cutting anything:

    tmp/main plan examples/order.json

It prints the rows on each roll:

    Roll A: 5600 of 14000 mm
      row at 0-1300 mm
        main/head: 0-1300 mm along, 90-950 mm across
        main/clew-port: 0-600 mm along, 950-1400 mm across
      row at 1300-1900 mm
        main/clew-starboard: 1300-1900 mm along, 0-450 mm across
      row at 1900-4100 mm
        jib/foot: 1900-4100 mm along, 0-1300 mm across
      row at 4100-5600 mm
        jib/head: 4100-5600 mm along, 0-700 mm across
    Roll B: 8500 of 9000 mm
      row at 0-3100 mm
        main/foot: 0-3100 mm along, 0-880 mm across
      row at 3100-6100 mm
        main/luff-tape: 3100-6100 mm along, 0-150 mm across
        jib/leech-port: 3100-5100 mm along, 150-450 mm across
        jib/leech-starboard: 3100-5100 mm along, 450-750 mm across
      row at 6100-8500 mm
        main/middle: 6100-8500 mm along, 0-880 mm across

To cut the order, you need a table. These commands start a pretend one, which will find two flaws
that the order doesn't know of, and then run the order on it:

    tmp/main table --listen 127.0.0.1:7001 --flaws examples/flaws.json &
    tmp/main run examples/order.json --table 127.0.0.1:7001

The run logs its progress to standard error. After a few seconds, it prints this report to standard
output. A *piece* is one attempt at a panel, so the two recuts have new numbers.

    Ready for sewing:
      main
        foot: piece 1, roll B, 0-3100 mm along, 0-880 mm across
        middle: piece 9, roll A, 3700-6100 mm along, 0-880 mm across
        head: piece 2, roll A, 0-1300 mm along, 90-950 mm across
        luff-tape: piece 4, roll B, 3100-6100 mm along, 0-150 mm across
        clew-port: piece 3, roll A, 0-600 mm along, 950-1400 mm across
        clew-starboard: piece 7, roll A, 1300-1900 mm along, 0-450 mm across
      jib
        foot: piece 10, roll A, 6100-8300 mm along, 0-1300 mm across
        head: piece 11, roll A, 8300-9800 mm along, 0-700 mm across
        leech-port: piece 12, roll B, 6100-8100 mm along, 0-300 mm across
        leech-starboard: piece 6, roll B, 3100-5100 mm along, 450-750 mm across
    Incomplete: none
    Scrap, not to be sewn:
      piece 5 (jib/leech-port): it crosses a flaw
      piece 8 (main/middle): it crosses a flaw
    Cloth:
      A: 9800 mm used + 4200 mm left = 14000 mm
      B: 8100 mm used + 900 mm left = 9000 mm

Give `--table` once for each table, and they all work at the same time. A pretend table also jams if
you give it `--jam-every 4`.

The exit code is 0 if every sail is complete, 1 if any isn't, 2 for a wrong command line or order,
and 3 if the report couldn't be written or a save failed during the run. Ctrl-C stops the run, which
still prints the report, and then ends by that signal (130). A second Ctrl-C ends it at once, and
the report may be lost.

## The order

An order is a JSON file like this one:

    {"rolls": [{"name": "A", "length": 14000, "width": 1400,
                "flaws": [{"along": 1200, "across": 0, "length": 40, "width": 90}]}],
     "sails": [{"name": "main", "pairs": [["port", "starboard"]], "panels": [
                {"name": "port", "length": 450, "width": 600, "thread": "width"},
                {"name": "starboard", "length": 450, "width": 600, "thread": "width"}]}]}

Sizes are whole millimeters, and include any seam allowance. A panel's `thread` names the side that
has to lie along the roll. `along` is measured from the roll's free end as it was before any was
used, and `across` from its left edge. `flaws` and `pairs` are optional. If cloth is short, sails
that are listed earlier get it first.

A sail that's left out is shown with a panel, or both halves of a pair, that has no room. It's the
earliest in `panels` that fits on no roll's unused cloth even by itself. Failing that, it's of a
cloth that's short, in that an order for just that cloth would leave the sail out. Failing both,
it's the one that the layout first got stuck on.

A run may yet cut a sail that the plan left out. Unless it's stopped or loses every table, it ends
only when `plan` would lay nothing more on the cloth that's left.

A roll and a panel may each name a `cloth`. Those that name none are plain cloth:

    {"rolls": [{"name": "A", "length": 5000, "width": 1400},
               {"name": "B", "length": 3000, "width": 900, "cloth": "heavy"}],
     "sails": [{"name": "jib", "panels": [
                {"name": "foot", "length": 2000, "width": 900, "thread": "length"},
                {"name": "patch", "length": 500, "width": 400, "thread": "length",
                 "cloth": "heavy"}]}]}

A panel is laid and recut only on a roll of its own cloth, so a plain panel needs a plain roll.
Names have to be exactly the same, so `Heavy` isn't `heavy`. If a panel's cloth runs short, or no
roll has it, its sail is left out. An order is refused, even a saved one, if a pair's halves are of
different cloths, since no roll could take both. The plan and the report's `Cloth:` give a roll's
cloth after its name, as in `B (heavy)`.

## Saving a run, and going on

A run can be saved as it goes, and continued later:

    tmp/main run examples/order.json --save saved.json --table 127.0.0.1:7001

This keeps saved.json as an order that says what's been done, with every known flaw. The file has to
be new, or be the order itself. If it's neither, or can't be written at the start, no table is
called and the exit code is 2. No section is sent, nothing that a table did is logged and no report
is printed until the file has it. The file is always whole, even after a power cut.

If the cloth ran short, add a roll to the `rolls` in saved.json once the run has ended, with its
`cloth` unless it's plain:

    {"name": "C", "length": 9000, "width": 1400}

Then see what's still to be cut, and go on:

    tmp/main plan saved.json
    tmp/main run saved.json --save saved.json --table 127.0.0.1:7001

You can add a sail or a flaw in the same way. Measure a flaw from the roll's *original* free end,
which is `used` more than from its new one. An order that has any pieces can only be run with
`--save`. Only what's missing is laid, on unused cloth and by the rules for recuts, and the numbers
go on from the old ones. The report and the exit code cover the old pieces too, with their marks,
but `Dropped tables:` covers only this run.

Three optional fields say what's been done, and you can write them by hand too:

- A roll's `used` is the millimeters that have been taken from it, from 0 to its length.
- `sections`, beside `rolls`, is how many sections have been made.
- `pieces`, beside `rolls`, lists the pieces so far, numbered from 1 in order, as in
  `{"piece":1,"sail":"jib","panel":"foot","roll":"A","area":{…},"state":"cut"}`. A state is `cut`,
  `inspect` (cut and marked), `out` (not yet reported) or `scrap`.

A piece that's `out`, or that crosses a flaw, becomes scrap. The other `cut` and `inspect` pieces
are good. The order is refused, naming the first piece at fault by its place in the list, if that
piece:

- is misnumbered, or names an unknown sail, panel or roll;
- isn't its panel's size, lying with the thread;
- goes outside its roll's width or used part, or overlaps an earlier piece, even scrap;
- is good, and its roll isn't of its panel's cloth;
- is good, and an earlier good piece has the same panel, or is its mate on another roll.

If a save fails, the run says why, sends no more sections and stops as for Ctrl-C, with exit code 3.
The file still has all the cloth that was sent, but it may lack the last cuts, flaws and marks. So
bring it up to date from the log and the report before you go on. A save also fails if you or
another run have changed the file since the last one, so don't edit it while a run is using it. The
run checks for that at each save, and again before each section and the report. It leaves your file
alone, which may then lack cloth that was sent. A file that has been removed is written again.

## What a table says

The run connects to each table by TCP, and both send one JSON object on each line. An `area` is
written like a flaw in the order.

| From | Message | Meaning |
|-|-|-|
| table | `{"type":"ready"}` | Send a section. Say it once on connecting, and once after each section or cleared jam. |
| run | `{"type":"section","section":1,"roll":"A","from":0,"to":450,"pieces":[{"piece":1,"sail":"main","panel":"port","area":{…}}]}` | Cut these pieces from this part of the roll. |
| run | `{"type":"skip","piece":1}` | That piece is no longer wanted. It does no harm if it's cut anyway. |
| table | `{"type":"cut","piece":1}` | That piece has been cut. |
| table | `{"type":"flaw","roll":"A","area":{…}}` | A flaw, on any roll and at any time. The table may leave the pieces that cross it. |
| table | `{"type":"jam","ruined":1}` | The table gives its section back, for the next free table to finish. `ruined` is optional. |

The run hangs up when it's over. Every report that has reached it by then counts, however long it
was held up, unless it follows a line that can't be read or its table never pauses.

The run drops a table that can't be reached in about 10 seconds, hangs up, breaks this protocol, or
says nothing for `--patience` (30 minutes) unless it's waiting for a section. The pieces which that
table hadn't reported are recut from new cloth. The report ends with each dropped table, and the
reason that the log gives.

A table is also dropped at its third jam in a row that names a ruined piece, even if it's the last
table. Its count starts again only when it cuts a piece that's still wanted. The rest of its section
goes to the next free table, as after any jam.

A report that can't be read, or that breaks the protocol, may have been about a flaw. So when a
table is dropped for one, each piece that it cut from the last section it was given is marked
`inspect before sewing`, unless it's scrap. Marked pieces aren't recut, and don't change the exit
code.

A line that's still unfinished when its table is lost, or when the run ends, is a report that can't
be read. But a whole report that lacks only its line ending counts.

## Limits

### The layout

- The layout is greedy. It puts each panel where it takes the least cloth, and if that leaves a sail
  out, it tries filling the narrowest rolls first, and then the shortest. So it may use more cloth
  than the best layout would, or miss a fit, even with a tenth of the cloth to spare.
- Each try treats all cloths alike, so now and then it misses a fit that a separate order for each
  cloth would find.
- A row is as long as its longest panel, and panels never lie end to end within one.
- It may scrap the good half of a pair that a better layout would keep. It may also lose a fit after
  going on from a saved file, even one that the first run had.

### The tables

- Nothing is read after a line that can't be read, even a flaw.
- A table that never pauses may be cut off when the run ends.
- A bad report marks no pieces from earlier sections, even if the table had cut nothing from its
  last one. A table that says `ready` is often given its next section at once.
- A faulty table can use up the cloth in two ways without being dropped. It can find a flaw in every
  piece, since flaws never drop a table. Or it can report each piece cut and then ruin it, since the
  cut starts its count of jams again.

### The log and the saved file

- If the log fails, as on a full disk, cutting goes on, so only `--save` is a sure record.
- The run waits for each save, and whenever nothing is reading its log, as in a pager. If it's still
  waiting 10 seconds after Ctrl-C, it ends with no report.
- A section that was made but never sent still counts as used, and its pieces are scrap. That
  happens if a run is stopped or killed between saving a section and sending it. If it's the save
  that fails, the report counts that section, though the file may not.
- On a disk with no journal, such as FAT, a power cut may damage the saved file.

### Speed

With frequent flaws and jams and too little cloth, a run of 2,000 panels takes a second or two of
computing, and one of 6,000 about twenty. Each save writes the whole file, which is 2 MB for that
one, so with `--save` it takes about half as long again.

## What's proved, and what's only tested

`stet prove` proves these rules of the run's own record, for any accepted order and any reports that
have been read. It takes the order's word for what's been done, and a table's word for what it cut.

- **Pieces lie properly.** None overlaps another, hangs over its roll or is turned against its
  thread. Those that aren't scrap are of their panel's cloth, and a pair's are on one roll.
- **Flawed pieces are scrap.** A flaw that's reported on a roll is recorded, even from a dropped
  table, and scraps just the pieces that cross it. No section is handed out with such a piece.
- **Bundles are whole.** A sail has a bundle exactly when each of its panels has a piece that isn't
  scrap, and that its table or the order said was cut. The bundle has one for each panel.
- **The cloth adds up.** Used and remaining millimeters equal each roll's length, and every piece
  lies in the used part. A run uses cloth only for its sections.
- **Bad tables are dropped.** A report drops its table exactly when it breaks the protocol or is the
  third ruined piece in a row. That table gets no more sections, and the run ends with a list of
  just the tables that were dropped.
- **Doubtful pieces are marked.** A piece is to be inspected exactly when the order marks it, or a
  table cut it from its last section and was then dropped for a bad report.
- **The work isn't given up early.** No table is left waiting while a section is planned for it.
  While any table is left, the work counts as finished only if a new layout would lay nothing.
- **A begun order keeps these rules.** Its pieces are accepted exactly when none has a fault that's
  listed under "Saving a run, and going on". The order that's made for saving has all the used
  cloth, and every flaw and piece.

It also proves that checking an order, laying it out, judging reports and making the report's text
can't crash, as long as memory lasts and each report is from a table that exists.

The rest is only tested, with `stet test --scripts`:

- The layout finds room, serves earlier sails first, plans each sail whole and scraps no good piece
  without need. The proofs would allow one that planned nothing, or never finished.
- Each section and skip is sent to the right table, and each report is passed on, in the JSON that's
  shown above. That includes the last reports before the run hangs up. A flaw is known only once its
  report is read.
- A table counts as waiting once it's ready, and is dropped for silence, a lost connection or a line
  that can't be read.
- The saved file is written with the latest record before anything is sent, logged or reported, it
  reads back the same, and a failed save stops the run. After a finished run, `plan` lays no more.
- The plan, the log, the report, the refusals and the exit code say the right things, including
  which panel has no room. The pretend table does as it's told.
