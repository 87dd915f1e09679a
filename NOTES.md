# Notes

## Open questions about the spec
- **What if no cloth of the right shade is left for a recut?** The spec forbids another shade, and still wants every usable piece on a ticket. So the garment's usable pieces go in a bundle of their own, marked HOLD, and the rest of the job is printed as usual.
- **Can a layer be spliced from two rolls?** The spec doesn't say. Here each layer comes from one roll, and the job has no way to record a splice.
- **May two rolls of one shade share a bundle?** Here they may not, since a ticket has room for one roll. Only a replacement brings a second roll into a bundle, on its own ticket.
- **What is the old layout?** The spec gives none, so legacy/ticket_writer.py defines it. Its field widths are the only limits on a job.

## Rules that must always hold
1. All parts of one garment come from the same dye shade, and no bundle mixes shades.
2. Every usable piece is on exactly one ticket, which names the roll that it was cut from. A flawed piece is never sent to sewing.
3. A replacement names both its own roll and the piece it replaces. Only flawed pieces are replaced, and none twice.
4. A garment with a piece missing is held back, and a complete one never is.
5. No roll is asked for more spare cloth than it has.
6. The old parser reads every ticket as it was meant.
7. A flawless job from a single roll prints the same bytes as the old printer.
