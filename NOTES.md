# Notes

## Open questions about the spec
- **What if no cloth of the right shade is left for a recut?** The spec forbids another shade, and still wants every usable piece on a ticket. So the garment's usable pieces go in a bundle of their own, marked HOLD, and the rest of the job is printed as usual.
- **Should recuts be shared among rolls so as to hold the fewest garments?** The spec doesn't say. Here each part in turn takes the first roll that will do. So a garment that needs 500 mm and then 700 mm is held if its own roll has 700 and another in its shade has 500, although the other way round would complete it. Its notice says that no single roll has enough, so the cutter can try by hand. The alternative is to search for a way to share the rolls. That would complete this garment, but could take the cloth that now completes two later ones, and can be very slow for a garment with many flawed parts.
- **Should a flaw that touches no piece stop the job?** It may lie in the waste, so here it only gets a notice, and `print` exits with 0. But a flaw that was mistyped can look the same, and then its piece goes to sewing.
- **Can a layer be spliced from two rolls?** The spec doesn't say. Here each layer comes from one roll, and the job has no way to record a splice.
- **May two rolls of one shade share a bundle?** Here they may not, since a ticket has room for one roll. Only a replacement brings a second roll into a bundle, on its own ticket.
- **What is the old layout?** The spec gives none, so legacy/ticket_writer.py defines it. Its field widths are the only limits on a job.

## Rules that must always hold
1. All parts of one garment come from the same dye shade, and no bundle mixes shades.
2. Every usable piece is on exactly one ticket, which names the roll that it was cut from. A flawed piece is never sent to sewing.
3. A replacement names both its own roll and the piece it replaces. Only flawed pieces are replaced, and none twice.
4. A garment with a piece missing is held back, and a complete one never is.
5. No roll is asked for more spare cloth than it has.
6. The old parser reads every ticket as it was meant.
7. A flawless job from a single roll prints the same bytes as the old printer.

## Other rules
- A bundle holds neighboring layers of one stack. It ends when it's full, where the roll changes, and on either side of a run of held garments. Bundles are numbered stack by stack, from the table up.
- A bundle has a ticket for each part. A flawed piece splits that ticket, and its replacement's ticket comes in its place.
- A flaw spoils every piece in its layer whose box it touches, even at the edge.
- A replacement comes from the piece's own roll if that has enough spare, or else from the first roll listed in the same shade that has. A roll needs no layers to be used for this.
- Each replacement uses up its part's whole length along the marker. Spare cloth is taken to be flawless.
- Spare cloth goes to garments in the order of their bundles, and a garment gets all its recuts or none. Another order might sometimes complete more garments.
- A held bundle doesn't change `print`'s exit code. If all its pieces are flawed, it has a number and a notice but no tickets.
- Shades and roll ids are compared exactly, so `A` and `a` are different shades.
- A job is refused if it has a field that isn't known, or lists a roll twice.
- `compare` refuses a job with any recorded flaw, even one that touches no piece.
- `trace` stops at the first damaged ticket, and refuses an empty file, unless `--job` names a job that has no tickets. It takes LF or CR LF line endings.
- `trace --job` accepts any order and any bundling that keeps the rules. A note that isn't the HOLD note, and doesn't begin with REPLACES, is just a remark.
- `trace --job` reports a held garment if what the tickets' replacements leave could complete it, either from one roll in its shade or from the rolls that `print` would use. It tries no other way to combine rolls.
