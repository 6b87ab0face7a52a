# sailcut

Lays a sail order's panels in rows along rolls of cloth, and sends each row as a section to the next
free cutting table. As the tables report cuts, flaws and jams, it lays out the rest again and finds
room for recuts. It ends with a report of the bundles that are ready for sewing, the incomplete
sails, the scrap and the cloth left on each roll.

## Running it

Build it with `stet build`, which writes tmp/main. To see the layout without cutting anything:

    tmp/main plan examples/order.json

To cut the order on two pretend tables, which find flaws and jam:

    tmp/main table --listen 127.0.0.1:7001 --flaws examples/flaws.json &
    tmp/main table --listen 127.0.0.1:7002 --flaws examples/flaws.json --jam-every 4 &
    tmp/main run examples/order.json --table 127.0.0.1:7001 --table 127.0.0.1:7002

Progress goes to standard error, and the report to standard output. Ctrl-C stops the run and still
prints the report. The exit code is 0 if every sail is complete, 1 if any isn't, 2 for a wrong
command line or order, and 3 if the report couldn't be written.

## The order

    {"rolls": [{"name": "A", "length": 14000, "width": 1400,
                "flaws": [{"along": 1200, "across": 0, "length": 40, "width": 90}]}],
     "sails": [{"name": "main", "pairs": [["port", "starboard"]], "panels": [
                {"name": "port", "length": 450, "width": 600, "thread": "width"},
                {"name": "starboard", "length": 450, "width": 600, "thread": "width"}]}]}

Sizes are whole millimeters, and include any seam allowance. A panel's `thread` names the side that
has to lie along the roll. `along` is measured from the roll's free end as it was when the run
began, and `across` from its left edge. `flaws` and `pairs` are optional. If cloth is short, sails
that are listed earlier get it first.

## What a table says

The run connects to each table by TCP, and both send one JSON object on each line. A *piece* is one
attempt at a panel, so a recut has a new number. An `area` is written like a flaw in the order.

| From | Message | Meaning |
|-|-|-|
| table | `{"type":"ready"}` | Send a section. Say it once on connecting, and once after each section or cleared jam. |
| run | `{"type":"section","section":1,"roll":"A","from":0,"to":450,"pieces":[{"piece":1,"sail":"main","panel":"port","area":{…}}]}` | Cut these pieces from this part of the roll. |
| run | `{"type":"skip","piece":1}` | That piece is no longer wanted. It does no harm if it's cut anyway. |
| table | `{"type":"cut","piece":1}` | That piece has been cut. |
| table | `{"type":"flaw","roll":"A","area":{…}}` | A flaw, on any roll and at any time. The table may leave the pieces that cross it. |
| table | `{"type":"jam","ruined":1}` | The table gives its section back, for the next free table to finish. `ruined` is optional. |

The run hangs up when it's over. It drops a table that can't be reached in about 10 seconds, hangs
up, breaks this protocol, or says nothing for `--patience` (30 minutes) unless it's waiting for a
section. The pieces which that table hadn't reported are recut from new cloth.

## What's proved, and what's only tested

These are proved of the ledger (src/ledger.stet), which records every piece before a table gets it:

- No piece is turned against its thread direction.
- Recording a flaw scraps every piece that crosses it, cut or not, and no other.
- A panel has at most one piece that isn't scrap, and those of a matched pair are on the same roll.
- Used and remaining millimeters add up to each roll's starting length, neither is negative, and
  every piece lies in the used part.
- A sail has a bundle exactly when each of its panels has a piece that's recorded as cut and isn't
  scrap, and the bundle holds just those pieces.

That a new piece overlaps no other, crosses no known flaw and stays on its roll is checked each time
one is recorded, and it's proved that nothing later breaks that. If the check ever failed, the
program would stop before sending the section.

The rest is only tested: reading the order, finding room, passing the tables' reports to the ledger
and its pieces to the tables, timeouts, and the report's text. src/shift.tests plays random runs and
judges them a millimeter at a time, src/main.tests adds network faults, and test/ uses real sockets.

The layout is greedy, so it may use more cloth than the best one would, or miss a very tight fit.
With frequent flaws and jams and too little cloth, a run of 2,000 panels takes about a second of
computing, and one of 6,000 about ten.
