# Notes

## Rules that must always hold
1. All parts of one garment come from the same dye shade, and no bundle mixes shades.
2. Every usable piece is on exactly one ticket, which names the roll that it was cut from. A flawed piece is never sent to sewing.
3. A replacement names both its own roll and the piece it replaces. Only flawed pieces are replaced, and none twice.
4. A garment with a piece missing is held back, and a complete one never is.
5. No roll is asked for more spare cloth than it has. For `amend`, here and in rule 8, what's already cut is the replacements on the tickets given, at the job's present lengths. README.md says what a user must do to keep that true.
6. The old parser reads every ticket as it was meant.
7. A flawless job from a single roll prints the same bytes as the old printer.
8. Amending never renumbers a bundle, moves a garment whose hold hasn't changed, or undoes or repeats a recut.
9. However often a set is amended, it keeps rules 1 to 6, and `trace --job` accepts it.
10. Evening out never adds a bundle, or makes one that's empty or over `bundle_size`.
11. Evening out changes only where bundles break. The same pieces are recut, from the same rolls, and the same garments are held.
12. Every garment that was on the tickets given to `amend`, and leaves its bundle, has a notice that names that bundle.
13. Amending never loses a remark without a notice that gives it.
14. `trace` never passes a set that has a piece twice, or a bundle or garment in two shades, and never fails a set from `print` or `amend` for those reasons.

## Other rules
- legacy/ticket_writer.py defines the old layout. Its field widths are the only limits on a job.
- Each layer comes from one roll, and a job has no way to record a splice.
- Two rolls never share a bundle, even in one shade. Only a replacement brings a second roll into a bundle, on its own ticket.
- If no cloth of the right shade is left for a recut, the garment's usable pieces go in a bundle that's marked HOLD, and the rest of the job is printed as usual.
- A flaw that touches no piece gets a notice, and doesn't change the exit code.
- A run is all the neighboring layers of one stack that come from one roll, and whose garments are all whole or all held. Neighboring entries in `layers` that name the same roll don't end a run, and neither does a recut.
- `print` divides each run, held or whole, into the fewest bundles that `bundle_size` allows, as near in size as they can be, with the larger ones nearer the table. Bundles are numbered stack by stack, from the table up.
- The owner has settled that a flawless job from a single roll keeps the old bytes, and isn't evened out: each stack is tied off in full bundles from the table up. That's a job whose layers all come from one roll, whatever other rolls it lists, and that records no flaw, not even one that touches no piece.
- A bundle's size is its number of layers, which counts a held garment even if all its pieces are flawed. The owner has settled that an empty bundle, in rule 10, is one with no layers.
- A bundle has a ticket for each part. A flawed piece splits that ticket, and its replacement's ticket comes in its place.
- A flaw spoils every piece in its layer whose box it touches, even at the edge.
- A replacement comes from the piece's own roll if that has enough spare, or else from the first roll listed in the same shade that has. A roll needs no layers to be used for this.
- There is no search among rolls: each part in turn takes the first that will do. So a garment that needs 500 mm and then 700 mm is held if its own roll has 700 and another has 500. Its notice says that no single roll has enough.
- Each replacement uses up its part's whole length along the marker. Spare cloth is taken to be flawless.
- Spare cloth goes to garments by stack and then layer, and a garment gets all that it lacks or nothing. Another order might sometimes complete more garments.
- A held bundle doesn't change `print`'s exit code. If all its pieces are flawed, `print` gives it a number and a notice but no tickets.
- Shades and roll ids are compared exactly, so `A` and `a` are different shades.
- A job is refused if it has a field that isn't known, or lists a roll twice.
- `compare` refuses a job with any recorded flaw, even one that touches no piece.
- `trace` stops at the first damaged ticket, and refuses an empty file, unless `--job` names a job that has no tickets. It takes LF or CR LF line endings.
- Without `--job`, `trace` has one line for each ticket that clashes with any earlier one of the same cut, even one that clashed itself. They come after the report, in the order read. It says `repeats a piece` if the two share a stack, layer and part, even as a piece and its replacement. Otherwise it says `mixes shades`, if they're in different shades and share a bundle number or a garment.
- `trace --job` accepts any order and any bundling that keeps the rules. A note that isn't the HOLD note, and doesn't begin with `REPLACES` or `HOLD REPL `, is just a remark.
- A held garment's replacement has a note such as `HOLD REPL 01-005-01 OF R-101`, which reads `REPLACES` again on release. `trace --job` checks it both as held and as a replacement.
- `trace --job` reports a held garment if what the tickets' replacements leave could complete it, either from one roll in its shade or from the rolls that `print` would use. It counts only the flawed pieces that have no replacement, and tries no other way to combine rolls.

### Amending
- `amend` takes tickets that disagree with the job only by listing a piece that's now flawed, or by leaving a garment incomplete that there's now cloth for. It lists anything else that `trace --job` would report, prints no tickets, and exits with 1. An empty file is a set of no tickets.
- Replacements on the tickets keep their rolls and cloth. When a garment's turn comes for what's left, its rolls are chosen as `print` chooses. If that fails, it gets the rolls that `print` would use for those pieces in the whole job, if they still have the cloth.
- Less cloth can lead to a luckier choice of rolls. So amending can, rarely, release a garment although the job hasn't changed.
- If a bundle would mix held and whole garments, those whose hold changed move together to one new bundle. Otherwise nothing moves. A bundle's layers may have gaps.
- A garment with no usable piece or replacement is in no bundle, so it makes none mixed. If it was on the tickets, it gets a notice such as `bundle 1: take out layer 2`. One that had no tickets and is now complete gets a new bundle of its own.
- New bundles are numbered on from the highest on the tickets, by stack and then lowest layer. So a higher number that has no tickets can be given out again. Passing 99999 is refused with exit 2.
- A ticket that's still true stays as it is, with any remark. Any other is pulled, and its good pieces get a ticket for each run of neighboring layers in a bundle. Those never join another ticket's pieces.
- A pulled ticket's remark passes to the new tickets for its good pieces, and its notice ends with it, as in `, remark: RUSH`. A held garment's tickets and a replacement's have their own notes instead, and a release doesn't bring the remark back.
- If another part in its stack has exactly the same name, a pulled ticket's notice gives the part's number, as in `M SLEEVE (part 02)`.
- The notices are the same with or without `--new`: the pulled tickets, in the order that they were read; the garments to move or take out, together by stack and layer; the new recuts, in ticket order; every held garment, by stack and layer, with the pieces that it still lacks; and the flaws that touch no piece.
