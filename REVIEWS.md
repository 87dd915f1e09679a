# Reviews

## 2027-01-07, at c1b8786, after "Even out the bundles"
**No bug found.** The built program was tried with:
- 1,500 random jobs with scarce cloth, wide flaws and names such as `HOLD` and `R OF R`. Each was
  printed, compared, traced, and amended three times from shuffled tickets, with and without
  `--new`. A separate Python model agreed on the pieces, evened bundles, recuts, holds and notices.
- Jobs and tickets that were doubled, cut short, mixed with another cut's, or read through a link or
  a pipe. Also repeated JSON keys, CR LF, a byte order mark, closed streams, and a stray
  ticket_writer.py in the working folder.
- Numbers of 2^63 - 1, bundle 99999, the most bundles (98,901), 5,000 rolls, and the largest lay
  with 50,000 flaws, whose 3.5 million tickets printed in 83 s and amended in 143 s. The job of 9.8
  million tickets wasn't run.

### For the owner to decide
Each of these follows README.md or NOTES.md, but could hurt a user. The worst are first. Unless it
says otherwise, the job has one roll with no spare, and one stack with a FRONT of 720 mm and a BACK
of 740 mm. Every run exited with 0.

1. **A flaw in a replacement can't be recorded, and trying gets no warning.** With 2,000 mm spare,
   layer 2's FRONT is recut. Add a second flaw on that FRONT, and `amend` prints no new ticket and
   no notice. Spare cloth is taken to be flawless, so if the flaw was in the replacement, it goes to
   sewing. Should there be a way to recut a replacement?
2. **`amend` can spend the same cloth twice.** With 3 layers and 720 mm spare, layer 2's FRONT is
   recut, and a flaw in its BACK then holds it. Lose its `HOLD REPL` ticket, which is the last in
   the file. `trace --job` says that the tickets agree, and a flaw in layer 3's FRONT is given the
   same 720 mm. Likewise, a garment whose pieces were all recut is recut again if its tickets are
   lost. README.md names both losses. Amending an earlier set by mistake also spends the cloth
   again, with no ticket lost. Should the job record what has been cut?
3. **A remark is dropped without a word, even one that says HOLD.** Give both tickets of a bundle
   the note `HOLD: SHADE CHECK` with the old module, and amend for a FRONT that can be recut. The
   BACK keeps the note, but the good FRONTs' new tickets have none, and no notice mentions it.
   Should remarks be carried over?
4. **A flawless single-roll job isn't evened out.** With a bundle size of 12, 13 layers give 12 and
   1. Add a flaw that touches no piece, and they give 7 and 6. This is NOTES.md's open question.
5. **Evening out can make a held bundle with nothing in it, or one more to tie.** Take 4 layers, a
   bundle size of 3, and a flaw in every FRONT. If the BACKs of layers 1 and 2 are flawed too,
   bundle 1 has notices but no piece or ticket. Before evening out, each bundle had a piece. If
   just layer 4's BACK is flawed, three BACKs that made one bundle now make two. The ticket says
   that neither happens, which is true only if a layer with no usable piece counts. Should it?
6. **A bundle number can be given out twice.** With 3 layers, and both of layer 3's pieces flawed,
   `print` says `bundle 2: HOLD` of layer 3. Add a flaw to layer 1's FRONT, and `amend` moves layer
   1 to bundle 2. Should `print` say `no bundle` for such a garment, as `amend` does?
7. **Two that the owner has already settled** behave as NOTES.md says. A mistyped flaw that touches
   no piece gets only a notice. A garment that needs 500 mm and then 700 mm is held, though its own
   roll has 700 and another in its shade has 500.

## 2027-01-08, at e8f4a3b, looking where the review above didn't
**No bug found.** The program was released as README.md says, and tried with:
- 400 random jobs, each amended six times after adding flaws and rolls, reordering the rolls,
  renumbering the bundles and splitting tickets. About 2,400 of those sets were also tampered with,
  keeping valid check numbers. A separate Python judge agreed on which sets `amend` should refuse,
  and found every amended set sound.
- Pipes that stalled for 130 s, non-blocking output, and tickets replaced or cut short while they
  were read. Also signals, a killed Python process, and damage around the 1,000th and 2,000th ticket.
- Odd JSON values and escapes, odd file names, notes that resemble the program's own, an empty or
  misleading environment, and a release that was copied elsewhere or run through a link.
- The job of 9.8 million tickets, which printed in 230 s and about 610 MB, as README.md says.
  `amend --new` took 211 s and 1.8 GB. Also the largest lay with every piece flawed, running out of
  bundle numbers, and a garment that's released though its job hasn't changed, as NOTES.md allows.

### For the owner to decide
None of these breaks a written rule, but each could hurt a user. The worst are first, and the list
above still stands. Unless it says otherwise, the job has 4 layers of one roll with no spare, a
bundle size of 12, and one stack with a FRONT of 720 mm and a BACK of 740 mm. Every `print` and
`amend` exited with 0.

1. **Two more ways for `amend` to spend cloth twice,** neither of which README.md names.
   - With 1,000 mm spare, layer 2's FRONT is recut from 720 mm. Change the FRONT's box to 500 mm,
     and add a flaw to layer 3's. `amend` orders 500 mm, though 280 are left, as tickets have no
     lengths.
   - With 720 mm spare, layer 2's FRONT is recut. Give all the bundle's tickets the note `RUSH`
     with the old module, which overwrites `REPLACES`. `trace --job` objects, but `amend` takes it
     for a new flaw, and orders the same recut again. Should the job record what has been cut?
2. **A `pull` notice can fit two tickets.** Name both parts `SLEEVE`, print, and then amend with a
   flaw in layer 2 and cloth to recut it. Whichever sleeve is flawed, the notice is `pull bundle 1,
   M SLEEVE, layers 1-4`, so the cutter has to work out which from the recut's notice. Should it
   give the part's number, or should a job with such names be refused?
3. **No notice says to take a ruined garment out of its bundle.** Print, and then amend with flaws
   in both of layer 2's pieces. Bundle 1's tickets are reissued without that layer, and its notice
   says `no bundle: HOLD`. But its flawed pieces are still tied in bundle 1, which goes to sewing.
   Should the notice name that bundle?
4. **`trace` without `--job` passes a set that breaks the main rules,** with exit 0. Given the job's
   tickets twice, it reports 16 pieces, where there are 8. With the BACK's ticket changed to a roll
   in shade B, it lists bundle 1 under both shades, with no warning. The tickets alone show both
   faults. Should it report them?
5. **Garments that had no tickets are released in bundles of one.** With 24 layers, and both pieces
   flawed in layers 1 to 12, `print` holds those 12 as bundle 1. Add cloth, and `amend` makes 12
   bundles, numbered 3 to 14. The ticket for `amend` asked for that, but evening out was meant to
   avoid such bundles. Should they be tied together?

## What the owner decided, in "Five faults that mislead the cutter"
- **Changed:** the first review's point 3, and the second's points 2, 3 and 4.
- **Kept, with the whole limit in README.md:** the first review's point 2, and the second's point 1.
- **Settled as the program behaves, in NOTES.md:** the first review's points 4 and 5.
- All the other points stay as the program behaves.
