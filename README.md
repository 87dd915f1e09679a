# Garment Bundle Ticket Writer

A garment factory cuts many garments at once from cloth that's piled on a table, and then ties up
the cut pieces for sewing. `tickets` prints the tickets that go with them, so that each piece can be
traced to its roll of cloth, and no garment is sewn from two batches of dye. It also tells the
cutter which flawed pieces to cut again. It takes over from an older Python module,
legacy/ticket_writer.py, and keeps that module's layout, so the old parser still reads every ticket.

## The words it uses
- A **layer** is one length of cloth, spread on the cutting table from one roll.
- A **shade** is the batch of dye that a roll had. Two shades of one color don't quite match.
- The **marker** is the drawing that's laid on the top layer. It shows where to cut each **part**,
  such as the front or the back, of one or more garments.
- A **stack** is what comes of cutting one of the marker's garments through all the layers. It has
  one garment for each layer, and a **piece** is one part of one of those garments.
- A **bundle** is some of a stack's garments, tied together under one number. Each of its tickets
  stands for one part, in one or more neighboring layers.
- A **recut** is a flawed piece that's cut again from the spare cloth on a roll of the same shade.
  The new piece is its **replacement**.
- A **hold** keeps a garment from sewing, because no cloth was found for a recut that it needs. Held
  garments are bundled apart from whole ones, and their tickets say HOLD.
- A **job** is the record of one cutting: its rolls, layers, marker and flaws.

## An example
Build the program with `stet release -o out/tickets`, which needs Python 3.11 or later and a C
compiler. To install it elsewhere, copy the whole of out/.

The job in examples/shirts.json has 28 layers from three rolls, two sizes of shirt, and four flaws.
This prints its tickets to a file. The lines that come back are the notices for the cutter.

    $ out/tickets print examples/shirts.json > out/shirts.tickets
    bundle 1: recut 01-005-01 FRONT from 720 mm of R-101
    bundle 8: recut 02-009-02 BACK from 770 mm of R-102
    bundle 5: HOLD, too little of shade B to recut 01-023-02 BACK
    layer 16: the flaw at 100 mm along and 1200 mm across touches no piece

A piece is named by its stack, layer and part, so 01-005-01 is the first stack's front in layer 5.
The second ticket in the file is for its replacement. `ROLL` is where the replacement comes from,
and the note gives the flawed piece and that piece's own roll.

    $ sed -n 9,16p out/shirts.tickets
    +--------------------------------------------+
    | CUT    C1042         STYLE OXFORD          |
    | BUNDLE 00001         SIZE  M               |
    | STACK  01            PART  01 FRONT        |
    | ROLL   R-101         SHADE A               |
    | LAYERS 005-005       QTY   001             |
    | NOTE   REPLACES 01-005-01 OF R-101         |
    +--------------------------------- CHECK 31 -+

Bundle 5 is held, since roll R-205 has only 300 mm to spare. Say that more of that roll turns up
after the bundles are tied. Add the cloth to the job, and amend the tickets. The cutter is told to
pull, or take off, the ticket that says HOLD, and to recut the back.

    $ sed 's/"spare": 300/"spare": 740/' examples/shirts.json > out/later.json
    $ out/tickets amend out/later.json out/shirts.tickets > out/amended.tickets
    pull bundle 5, M FRONT, layer 23
    bundle 5: recut 01-023-02 BACK from 740 mm of R-205
    layer 16: the flaw at 100 mm along and 1200 mm across touches no piece

Last, trace the amended tickets back to their rolls, and check them against the job.

    $ out/tickets trace out/amended.tickets --job out/later.json
    cut C1042, roll R-101, shade A: 55 pieces, in bundles 1-2, 7-8
      bundle 1, M FRONT, layer 5: REPLACES 01-005-01 OF R-101
    cut C1042, roll R-102, shade A: 25 pieces, in bundles 3, 8-9
      bundle 8, L BACK, layer 9: REPLACES 02-009-02 OF R-101
    cut C1042, roll R-205, shade B: 32 pieces, in bundles 4-6, 10
      bundle 5, M BACK, layer 23: REPLACES 01-023-02 OF R-205
    the tickets agree with the job

## The commands
Tickets go to standard output, and notices to standard error. `TICKETS` is a file, or `-` for
standard input. NOTES.md has the finer rules.

- **`print JOB`** prints a job's tickets. It evens out the bundles, so with a bundle size of 12, a
  roll's 13 layers give 7 and 6. But a flawless job from a single roll has to match the old printer,
  so there they give 12 and 1.
- **`amend JOB TICKETS`** is for flaws and cloth that turn up after the bundles are tied. Add them
  to the job, where `spare` is still the length before any recut, and give it the whole set of
  tickets in use. It prints the whole amended set, or with `--new` just the new tickets. Its notices
  also say which tickets to pull, which garments to move, and which ruined ones to take out of their
  bundles. If the tickets differ from the job in any other way, it lists the problems and prints
  no tickets.
- **`trace TICKETS`** says which bundles each roll went into. It then lists each ticket that clashes
  with an earlier one of the same cut, by repeating a piece, or by putting a bundle or a garment in
  a second shade. Part of a good set passes. With `--job JOB`, it checks the tickets against the job
  instead, and so also finds pieces that are missing or on the wrong ticket, and garments that are
  held although there's cloth to complete them.
- **`compare JOB`** compares a flawless single-roll job's tickets with the old printer's bytes.

**Don't tie in the pieces of a garment that has no tickets.** If all its pieces are flawed, `print`
still names a held bundle for it. But `amend` sees only tickets, so it will never say to take those
pieces out, and they would go to sewing when the rest of that bundle is released.

A command exits with 0 if it did its work, even if a garment is held or a flaw touches no piece. It
exits with 1 if a check finds a problem, 2 for input that it can't use, and 3 if output was lost,
which includes the notices. A closed pipe on standard output ends it with 141, and a crash in Python
with 101.

## Writing a job
A job is JSON, as in examples/shirts.json. Lengths are whole millimeters, and `along` and `across`
are each `[from, to]`, measured from the same corner of the marker.

| Field | What it holds |
|-|-|
| `cut`, `style` | These are the names at the top of each ticket. |
| `bundle_size` | This is the most garments that a bundle may have. |
| `rolls` | Each has an `id`, a `shade` and a `spare` length for recuts, which is 0 if it's left out. |
| `layers` | From the table up, each entry has a `roll` and the `count` of layers spread from it. |
| `sizes` | Each garment on the marker has a `size` and its `parts`. A part has a `name`, and the box that it's cut from, as `along` and `across`. |
| `flaws` | Each has a `layer`, counted from 1 at the table, and its `along` and `across`. The list may be left out. |

A flaw spoils every piece in its layer whose box it touches, even at the edge. The other pieces are
usable. A recut takes its part's whole length along the marker from a roll's spare cloth.

## Limits
- A ticket has room for 999 layers, 99 stacks, 99 parts in a stack, 99,999 bundles, and names of 12
  printable ASCII characters. Nothing else limits a job's size.
- A job can't record a splice, where one roll ends and another begins within a layer.
- A job can't record a flaw in a replacement, since spare cloth is taken to be flawless. A second
  flaw on a piece that was already recut changes nothing, and gets no notice.
- About 100,000 tickets print in 2 seconds. The largest job has 9.8 million, and takes under 4
  minutes and about 610 MB. Amending those takes about 8 minutes and 1.8 GB.

### What `amend` knows of the cloth
`amend` keeps no record of its own, and a ticket has no lengths. So **what's cut is the replacements
on the tickets that it's given, each at its part's present length in the job.** It takes the rest of
each roll's `spare` to be there still. Wherever that isn't what was really cut, it may order a recut
again, or order cloth that's gone, with no warning, and `trace --job` will accept the result. To
stay within this limit, do all of these:
- **Amend the latest whole set.** An earlier one lacks the recuts since, and a fresh `print` may
  choose others. If you use `--new`, run `amend` without it as well, and keep that set.
- **Keep every replacement's ticket in the set.** `amend` refuses most sets that have lost one, but
  it can't see the loss of a held garment's replacement, or of all the tickets of a garment whose
  every piece is flawed.
- **Never write over a note that begins with `REPLACES`,** or with `HOLD REPL`, as it does while the
  garment is held. Only that note makes the ticket a replacement, and without it the piece can look
  newly flawed. A remark of your own, such as `RUSH`, belongs in a note that's blank.
- **Don't change a part's length once it has been recut.** If you must, correct the `spare` of each
  replacement's roll by the difference. Say that a roll had 1,000 mm, a 700 mm front was recut from
  it, and the front is then shortened to 500 mm. `amend` would count 500 mm as left, and not 300, so
  make `spare` 800. A part that's lengthened counts for more than was cut, which can hold a garment
  or get the set refused, so add the difference.
- **Take any other cloth that leaves a roll off its `spare`,** such as a recut that was spoiled and
  cut again. Don't take off the replacements on the tickets, or they'll be counted twice.

## What's proved and what's only tested
A proof covers every job, and a test only those that it tries. The proofs don't cover the Python.

**Every set of tickets** from `print` is proved to be *sound*, and so is every set that `amend`
makes from a sound one. In a sound set, each usable piece is on exactly one ticket, no piece is on
two, each garment is in one bundle, and no bundle mixes stacks, layers from two rolls, or held and
whole garments. These are proved of the same sets:
- All the tickets of a garment or a bundle have one shade, and each names the roll it was cut from.
- A flawed piece is listed only by its replacement, which names that piece and its roll.
- A ticket is marked as held just when its garments lack a piece.
- The recuts never pass a roll's spare length. For `amend`, that's within the limit above.

**For `print`,** these are proved too:
- Planning always ends without a crash, and each ticket has its pieces' cut, style, size and part.
- A garment is held only if no single roll of its shade has enough left to complete it.
- Each run, or unbroken stretch of a stack's layers that could share a bundle, gets the fewest
  bundles that `bundle_size` allows. Unless the job is flawless and from a single roll, they differ
  by at most one layer, and the larger ones are nearer the table.
- A flawless single-roll job has the old printer's bytes, going by a copy of it made by hand.

**For `amend`,** given a sound set, these are proved too:
- A ticket that's still true stays as it is, and no recut on the tickets is undone or ordered again.
- A garment changes bundle only if its hold has changed and another stays behind, and then to a
  number above all those in use. Two garments share a bundle only if they did before.
- Every garment that was on the tickets and leaves its bundle has a notice that names that bundle.
- A pulled ticket's remark is given in its notice, and passes to the new tickets for its good
  pieces, unless they're held or replacements.

**Of what's read and written,** these are proved:
- A job that's accepted is just what its file says, and every ticket is in the old layout.
- A `print` that succeeds has written each of its tickets once and nothing else, and so has an
  `amend` without `--new`, for the tickets that it loaded. Neither succeeds if a notice was lost.
- `trace`'s check finds a clash just when there is one, and there's none in the sets above.
- A command that fails never exits with 0.
- The Stet code in src/ never crashes on an index or a sum, unless a count, or a line number from
  the old parser, passes 2^63. That doesn't cover Stet's libraries, or running out of memory.

**Some things are checked on every run.** No ticket is written until the old parser has read them
all back as they were meant. `amend` also checks that it could print each ticket in use just as it
was read, and that their recuts fit the spare cloth.

**The rest is only tested,** much of it against slow, plain versions that are written separately:
- Tests check which roll a recut comes from, which garments get the spare cloth first, and the order
  and splitting of a flawed job's tickets.
- Tests check that `amend` follows its arguments, loads every ticket, accepts only sound sets, and
  finds cloth where it should. They also check its new bundles, and which tickets `--new` prints.
- Tests check that each recut, hold and pulled ticket has a notice, and the notices' other words and
  their order.
- Tests check what `trace` prints, that it checks every ticket that it reads, and all of
  `trace --job`. That uses the same code as `print` to find flaws, lengths, notes and a way to
  combine rolls.
- Tests check that valid jobs are accepted, which code a failure exits with, the verdict of
  `compare`, and that the Python gives the same bytes as its copy.

## Finding your way in src/
- main.stet is the command line. plan.stet works out the tickets for `print`, and amendment.stet
  those for `amend`. Both give out cloth by recuts.stet, and stand for a ticket by a `Lot`.
- audit.stet checks tickets against a job, and clashes.stet checks them against each other.
- Most of what's proved is stated in shared_promises.stet, print_promises.stet and
  amend_promises.stet. old_printer.stet is the copy of the old printer.
- Each command's tests are in a file such as amend_command.tests, and samples.tests makes their
  jobs. The plain versions are print_model.tests, amend_model.tests and judge.tests.
