# Garment Bundle Ticket Writer

`tickets` prints the bundle tickets for a cutting room. From a record of rolls, layers, sizes and
flaws, it decides where bundles break and which pieces need recutting. It takes over printing from
an older Python module, legacy/ticket_writer.py, and keeps its fixed layout, so the old parser
still reads every ticket.

## Running it
Build it with `stet release -o out/tickets`, which needs Python 3.11 or later and a C compiler.
Ship the whole of out/.

    out/tickets print examples/shirts.json > out/shirts.tickets
    out/tickets amend examples/shirts.json out/shirts.tickets > out/amended.tickets
    out/tickets trace out/shirts.tickets --job examples/shirts.json
    out/tickets compare examples/simple.json

- **`print JOB`** prints the tickets. On standard error, it tells the cutter what to recut, which
  bundles to hold, and which flaws touch no piece. It evens out the bundles, so with a bundle size
  of 12, a roll's 13 layers give 7 and 6. But a flawless single-roll job has to match the old
  printer, so there they give 12 and 1.
- **`amend JOB TICKETS`** is for flaws and cloth that turn up after the bundles are tied. Add them
  to the job, where `spare` is still the length before any recut, and give it the whole set in use,
  as a file or `-`. It prints the whole amended set, which is the one to amend next time, or with
  `--new` just the tickets that are new. Bundles keep their numbers, and recuts their cloth. On
  standard error, it also says which tickets to pull, which garments to move, and which ruined
  ones to take out of their bundles. It refuses tickets that differ from the job in any other way,
  and lists the problems there. A remark that someone wrote in a pulled ticket's note is given in
  its notice, and passes to the new tickets for its good pieces, unless they're now held.
- **`trace TICKETS`** reads tickets with the old parser, from a file or from `-`, and says which
  bundles each roll went into. It then lists each ticket that repeats a piece of an earlier one in
  the same cut, or puts a bundle or a garment in a second shade. Part of a good set passes. With
  `--job JOB`, it checks them against the job instead, and also reports pieces that are missing or
  on the wrong ticket, and garments that are held although it finds cloth to complete them.
- **`compare JOB`** compares a flawless single-roll job's tickets with the old printer's bytes.

It exits with 1 if a check finds a problem, 2 for input that it can't use, and 3 if output was lost,
which includes the notices for the cutter. A closed pipe on standard output ends it with 141, and a
crash in Python with 101.

This ticket is for a front that was recut from roll R-101. It replaces the piece in stack 01, layer
005, part 01, which came from the same roll:

    +--------------------------------------------+
    | CUT    C1042         STYLE OXFORD          |
    | BUNDLE 00001         SIZE  M               |
    | STACK  01            PART  01 FRONT        |
    | ROLL   R-101         SHADE A               |
    | LAYERS 005-005       QTY   001             |
    | NOTE   REPLACES 01-005-01 OF R-101         |
    +--------------------------------- CHECK 31 -+

If that garment is later held for another part, the note becomes `HOLD REPL 01-005-01 OF R-101`.

## What `amend` knows of the cloth
`amend` keeps no record of its own, and a ticket has no lengths. So **what's cut is the replacements
on the tickets that it's given, each at its part's present length in the job.** It takes the rest of
each roll's `spare` to be there still. Wherever that isn't what was really cut, it may order a recut
again, or order cloth that's gone, with no warning, and `trace --job` will accept the result. To
stay within this limit:
- **Amend the latest whole set.** An earlier one lacks the recuts since, and a fresh `print` may
  choose others. If you use `--new`, run `amend` without it as well, and keep that set.
- **Keep every replacement's ticket in the set.** `amend` refuses most sets that have lost one, but
  it can't see the loss of a held garment's replacement, or of all the tickets of a garment whose
  every piece is flawed.
- **Never write a remark over a `REPLACES` or `HOLD REPL` note.** Only that note makes the ticket a
  replacement. Without it, the piece can look newly flawed.
- **Don't change a part's length once it has been recut.** If you must, correct the `spare` of each
  replacement's roll by the difference. Say that a roll had 1,000 mm, a 720 mm front was recut from
  it, and the front is then shortened to 500 mm. `amend` would count 500 mm as left, and not 280, so
  make `spare` 780. A part that's lengthened counts for more than was cut, which can hold a garment
  or get the set refused, so add the difference.
- **Take any other cloth that leaves a roll off its `spare`,** such as a recut that was spoiled and
  cut again. Don't take off the replacements on the tickets, or they'll be counted twice.

## A job
A job is JSON, as in examples/shirts.json. Lengths are whole millimeters, and `along` and `across`
are each `[from, to]`, measured from the same corner of the marker.

| Field | What it holds |
|-|-|
| `cut`, `style` | The names at the top of each ticket |
| `bundle_size` | The most garments in a bundle |
| `rolls` | Each roll's `id` and `shade`, and its `spare` length for recuts, which is 0 if left out |
| `layers` | From the table up, a `roll` and the `count` of layers spread from it |
| `sizes` | A stack for each garment on the marker: its `size`, and its `parts`, each with a `name` and the box that it's cut from, as `along` and `across` |
| `flaws` | Each flaw's `layer`, counted from 1 at the table, and its `along` and `across`. It may be left out |

The layout has room for 999 layers, 99 stacks, 99 parts in a stack, and names of 12 printable ASCII
characters. NOTES.md has the rules for bundles, recuts and amending.

## How sure it is
**Proved** for every job, about the tickets from `print` (src/print_promises.stet, src/plan.stet,
src/recuts.stet, src/bundles.stet and src/even_bundles.stet):
- Planning always ends, without a panic, and every number and note fits its field on the ticket.
- All the tickets for one garment are in one bundle, and all the tickets in a bundle have one shade.
- A ticket has the cut, style, size and part name of its pieces.
- Every usable piece is on exactly one ticket, which names its roll and that roll's shade. A piece
  is usable unless a flaw in its layer shares a spot with its box (src/job.stet).
- A flawed piece is listed only by its replacement, at most once. The replacement names its own
  roll, which is in the same shade, and its note reads as that piece's stack, layer, part and roll.
- A ticket is marked HOLD just when its garments lack a piece.
- Every bundle has at least one layer, and no more than the bundle size. It lies in one run, which
  is the neighboring layers of a stack that come from one roll, and are all whole or all held. A
  layer counts even if all its pieces are flawed, so a held bundle may have no pieces or tickets.
- Each run has the fewest bundles that could hold it. Unless the job is flawless and from a single
  roll, they differ by at most one layer, and the larger ones are nearer the table.
- The recuts, their rolls and the held garments are chosen before the bundles, and dividing the
  stacks changes none of them.
- The recuts from a roll, each as long as its part, never add up to more than its spare length.
- A garment is held only if, after all the recuts, no single roll in its shade has enough left to
  complete it. Several rolls together still might (see NOTES.md).

**Proved** about the whole set from `amend`, if the set in use is sound (src/amend_promises.stet and
src/amendment.stet). A sound set has each usable piece once and no piece twice, each garment in one
bundle, and no bundle that mixes stacks, rolls or holds. Which sets `amend` accepts or refuses is
only tested.
- The amended set is sound too, so all of this holds however often it's amended.
- Every ticket is in its garment's shade. A flawed piece is listed only by its replacement, which
  names its own roll and the piece, and any other ticket names the roll that it was cut from.
- A ticket is marked as held just when its garments lack a piece.
- A garment changes bundle only if its hold has changed and another garment stays behind, and then
  to a number above all that were in use. Two garments share a bundle only if they did before.
- Every replacement in use is still on a ticket, from the same roll, and isn't among the new recuts.
- The replacements on the tickets and the new recuts, at the job's present lengths, together never
  pass a roll's spare length. That's only the real cloth within the limit that's given above.
- A ticket whose pieces, bundle, hold and roll are still right stays as it is.
- Every garment that was on the tickets and leaves its bundle has a notice to move it or take it
  out, which names that bundle and its layer (src/notices.stet).
- A ticket with a remark either stays, or has a notice to pull it that gives the remark. A piece's
  new ticket has the remark of its old one, unless it's held or a replacement.

**Proved** about `trace` without `--job` (src/clashes.stet). That the command checks every ticket
that it reads, prints a line for each clash and then exits with 1 is only tested.
- A ticket is found to repeat a piece just when it shares one with an earlier ticket of its cut. Any
  other is found to mix shades just when its bundle, or one of its garments, is on an earlier ticket
  of its cut in another shade.
- No two tickets from `print` clash in either way, and nor do two that `amend` makes from a sound
  set.

**Proved** about what's read and printed, with where each proof stops:
- A job that's accepted has just the rolls, sizes, layers and flaws in the named file's JSON, and no
  two of its rolls share an id (src/job_file.stet). That a valid job is accepted is only tested.
- If `print` succeeds, its standard output is each of the job's tickets once, and nothing else
  (src/main.stet and src/printout.stet).
- If `amend` succeeds without `--new`, it has printed the whole amended set for the job and tickets
  that it loaded. That it follows its arguments, and loads every ticket in the file, is only tested.
  So is which tickets `--new` prints.
- Neither command succeeds if a notice for the cutter couldn't be written. That each recut, hold
  and pulled ticket without a remark has a notice is only tested.
- A command that fails never exits with 0. Which code it has instead is only tested.
- Every ticket is in the old layout, and a flawless single-roll job has the old printer's bytes
  (src/ticket.stet and src/old_bytes.stet). Both are proved against src/old_printer.stet, a copy of
  the Python printer's logic that was made by hand. That the Python itself gives those bytes is only
  tested, on generated jobs and on two with the most layers and stacks.
- The Stet code in src/ never crashes on an index, sum or field that's out of range, unless a count,
  or a line number from the old parser, passes 2^63. That doesn't cover Stet's libraries, a crash in
  Python, or running out of memory.

**Checked on every run:** the old parser has to read each ticket back with the fields that were
meant. It's proved that neither `print` nor `amend` writes a ticket until all that it will write
have passed. `amend` also checks that it could print each ticket in use just as it was read, and
that their recuts fit the spare cloth. It would panic if `trace --job`'s checks had let through one
that failed.

**Only tested:**
- Which roll of a shade is preferred, which garments get the spare cloth first, and the order and
  splitting of a flawed job's tickets. These are compared with a plain planner (src/print_model.tests).
- That `amend` finds cloth where it should, that `trace --job` accepts its set, which garments share
  a new bundle and what its number is, the order and splitting of the tickets, and which are pulled
  or new. These are compared with a plain amender (src/amend_model.tests), over several amendments,
  starting both from evened bundles and from those that `print` used to make.
- What `trace` reports. Its clashes, and the verdict of `trace --job`, are compared with a plain
  judge's (src/judge.tests), on drawn tickets and on tickets and jobs that were tampered with.
  `trace --job` uses the same code as the planner to find flaws, lengths, notes and a way to combine
  rolls.
- The rest of what the notices for the cutter say, including their order and which part a pull
  names.
- The verdict of `compare`, and the Python module.

About 100,000 tickets print in 2 seconds. The largest job that the layout allows has 9.8 million,
and takes under 4 minutes and about 610 MB. Amending those takes about 8 minutes and 1.8 GB.
