# Notes

## Rules that must always hold
1. All parts of one garment come from the same dye shade, and no bundle mixes shades.
2. Every usable piece is on exactly one ticket, which names the roll that it was cut from. A flawed piece is never sent to sewing.
3. A replacement names both its own roll and the piece it replaces. Only flawed pieces are replaced, and none twice.
4. A garment with a piece missing is held back, and a complete one never is.
5. No roll is asked for more spare cloth than it has. For `amend`, here and in rule 8, what's already cut is the replacements on the tickets given, at the job's present lengths.
6. The old parser reads every ticket as it was meant.
7. A flawless job from a single roll prints the same bytes as the old printer.
8. Amending never renumbers a bundle, moves a garment whose hold hasn't changed, or undoes or repeats a recut.
9. However often a set is amended, it keeps rules 1 to 6. `trace` accepts every set from `print` or `amend`, as does `trace --job`, though only the second takes a set with no tickets.
10. `print` gives each run the fewest bundles that could hold it, each of 1 to `bundle_size` layers. A layer counts even if all its pieces are flawed. Where bundles break has no effect on which pieces are recut, from which rolls, or which garments are held.
11. `trace` never passes a set that has a piece twice, or a bundle or garment in two shades.
12. Every garment that was on the tickets given to `amend`, and leaves its bundle, has a notice that names that bundle.
13. Amending never loses a remark without a notice that gives it.

## Other rules

### Jobs
- A job is refused if it has a field that isn't known, or lists a roll twice.
- Shades and roll ids are compared exactly, so `A` and `a` are different shades.
- A job is flawless and from a single roll if it records no flaw, not even one that touches no piece, and its layers all come from one roll, whatever other rolls it lists. `compare` refuses any other.

### Bundles and recuts
- A run ends where the layers' roll changes, even within a shade, and between held and whole garments. Neighboring entries in `layers` that name the same roll don't end it, and neither does a recut.
- `print` numbers bundles stack by stack, from the table up. A held bundle gets a number even if it has no tickets.
- A flawed piece splits its part's ticket. Its replacement comes in its place, on a ticket of its own.
- Spare cloth goes to garments by stack and then layer, and a garment gets all that it lacks or nothing.
- Each flawed part in turn takes its own roll if that has enough spare, or else the first roll listed in the same shade that has, even one with no layers. No other way is tried. So a garment that needs 500 mm and then 700 mm is held if its own roll has 700 and another has 500, and its notice says that no single roll has enough.
- A held garment's replacement has a note such as `HOLD REPL 01-005-01 OF R-101`, which reads `REPLACES` again on release. It counts both as held and as a replacement. A note that isn't the HOLD note, and doesn't begin with `REPLACES` or `HOLD REPL `, is just a remark.

### Tracing
- `trace` stops at the first damaged ticket, and refuses an empty file, unless `--job` names a job that has no tickets. It takes LF or CR LF line endings.
- A ticket gets one line if it clashes with any earlier one, even one that clashed itself, and those lines are in the order read. It says `repeats a piece` if the two share a stack, layer and part, even as a piece and its replacement, and otherwise `mixes shades`.
- `trace --job` accepts any order and any bundling that keeps the rules.
- `trace --job` reports a held garment if what the tickets' replacements leave could complete it, either from one roll in its shade or from the rolls that `print` would use. It counts only the flawed pieces that have no replacement.

### Amending
- `amend` refuses whatever `trace --job` would report, except a ticket that lists a piece that's now flawed, and an incomplete garment that there's now cloth for. An empty file is a set of no tickets.
- A garment's rolls are chosen from the cloth that's left, as `print` chooses. If that fails, it gets the rolls that `print` would use for those pieces in the whole job, if they still have the cloth. Less cloth can lead to a luckier choice, so amending can, rarely, release a garment although the job hasn't changed.
- Garments move only if their bundle would mix held and whole ones. Those whose hold changed then move together to one new bundle, so a bundle's layers may have gaps.
- A garment with no usable piece or replacement is in no bundle, so it makes none mixed. One that had no tickets and is now complete gets a new bundle of its own.
- New bundles are numbered on from the highest on the tickets, by stack and then lowest layer. So a higher number that has no tickets can be given out again. Passing 99999 is refused with exit 2.
- A pulled ticket's good pieces get a ticket for each stretch of neighboring layers in a bundle. Those never join another ticket's pieces.
- A pull's notice ends with the ticket's remark, as in `, remark: RUSH`. A garment loses its remarks when it's held, and a release doesn't bring them back.
- If another part in its stack has exactly the same name, a pull's notice gives the part's number, as in `M SLEEVE (part 02)`.
- The notices are the same with or without `--new`: the pulled tickets, in the order that they were read; the garments to move or take out, together by stack and layer, as in `bundle 1: take out layer 2`; the new recuts, in ticket order; every held garment, by stack and layer, with the pieces that it still lacks; and the flaws that touch no piece.
