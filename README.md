# Garment Bundle Ticket Writer

`tickets` prints the bundle tickets for a cutting room. From a record of rolls, layers, sizes and
flaws, it decides where bundles break and which pieces need recutting. It takes over printing from
an older Python module, legacy/ticket_writer.py, and keeps its fixed layout, so the old parser
still reads every ticket.

## Running it
Build it with `stet release -o out/tickets`, which needs Python 3.11 or later and a C compiler.
Ship the whole of out/.

    out/tickets print examples/shirts.json > out/shirts.tickets
    out/tickets trace out/shirts.tickets --job examples/shirts.json
    out/tickets compare examples/simple.json

- **`print JOB`** prints the tickets. On standard error, it tells the cutter what to recut, which
  bundles to hold, and which flaws touch no piece.
- **`trace TICKETS`** reads tickets with the old parser, from a file or from `-`, and says which
  bundles each roll went into. With `--job JOB`, it also reports pieces that are missing, doubled
  or on the wrong ticket.
- **`compare JOB`** compares a flawless single-roll job's tickets with the old printer's bytes.

It exits with 1 if a check finds a problem, 2 for input that it can't use, and 3 if output was lost.

This ticket is for a front that was recut from roll R-101. It replaces the piece in stack 01, layer
005, part 01, which came from the same roll:

    +--------------------------------------------+
    | CUT    C1042         STYLE OXFORD          |
    | BUNDLE 00001         SIZE  M               |
    | STACK  01            PART  01 FRONT        |
    | ROLL   R-101         SHADE A               |
    | LAYERS 005-005       QTY   001             |
    | NOTE   REPLACES 01-005-01 OF R-101         |
    +--------------------------------- CHECK 31 -+

## A job
A job is JSON, as in examples/shirts.json. Lengths are whole millimeters, and `along` and `across`
are each `[from, to]`, measured from the same corner of the marker.

| Field | What it holds |
|-|-|
| `cut`, `style` | The names at the top of each ticket |
| `bundle_size` | The most garments in a bundle |
| `rolls` | Each roll's `id` and `shade`, and its `spare` length for recuts, which is 0 if left out |
| `layers` | From the table up, a `roll` and the `count` of layers spread from it |
| `sizes` | A stack for each garment on the marker: its `size`, and its `parts`, each with a `name` and the box that it's cut from, as `along` and `across` |
| `flaws` | Each flaw's `layer`, counted from 1 at the table, and its `along` and `across`. It may be left out |

The layout has room for 999 layers, 99 stacks, 99 parts in a stack, and names of 12 printable ASCII
characters. NOTES.md has the rules for bundles and recuts.

## How sure it is
**Proved** for every job that gets its tickets, about the tickets' fields (src/promises.stet,
src/plan.stet, src/recuts.stet and src/bundles.stet):
- All the tickets for one garment are in one bundle, and all the tickets in a bundle have one shade.
- Every usable piece is on exactly one ticket, which names its roll and that roll's shade.
- A flawed piece is listed only by its replacement, at most once. The replacement names its own
  roll, which is in the same shade, and has a note made from the piece and the roll it came from.
- A ticket is marked HOLD just when its garments lack a piece.
- No bundle is over the bundle size, and the recuts from a roll never add up to more than its spare
  length.
- A garment is held only if no single roll in its shade has enough left over to complete it.

**Checked on every run:** `print` prints nothing until the old parser has read every ticket back
with the fields that were meant.

**Only tested:** that simple jobs match the old printer's bytes, reading a job, finding which pieces
a flaw touches and how long they are, the wording of notes and notices, that bundles are as full as
they can be, which roll of a shade is preferred, `trace`, the Python module, and that no job makes
the program panic.

About 100,000 tickets print in 2 seconds. The largest job that the layout allows has 9.8
million, and takes under 4 minutes and about 530 MB.
