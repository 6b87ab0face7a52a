# Notes

## Open questions
The spec is a short brief. These are the choices that the owner is likeliest to want changed.

- **How are the tables reached?** The spec names no protocol. Each is taken to listen on a TCP
  port and to speak lines of JSON.
- **Can two tables work on one roll?** Taken as yes: a section is parted from its roll and carried
  to a table, so its whole length counts as used from the moment that it's sent.
- **Should a sail be cut if it can't be finished?** Taken as no, since cloth can't be uncut. Once
  its remaining panels don't all fit, none of them is laid, and the cloth goes to the other sails.
- **Are all rolls the same cloth?** Taken as yes: any panel may come from any roll that it fits.
- **Can a matched pair span two sails?** Taken as no.
- **Must a run survive a crash?** Taken as no. Nothing is saved, but the log names each section,
  cut and flaw as it happens.

## Rules that must always hold
1. No two panels overlap, and none hangs over the edge of its roll.
2. No panel that I'm given to sew crosses a known flaw, even one found after it was cut.
3. No panel is turned against its thread direction.
4. The two panels of a matched pair come from the same roll, even if both have to be recut.
5. Used and remaining millimeters add up to each roll's starting length, and nothing has been cut
   from the remaining part.
6. A bundle has exactly one piece for each panel of its sail, and a table said that it cut each.
