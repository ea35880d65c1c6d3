# Reviews

## 2027-01-08, of aed2dd6, after Redo was added

**No bug found.**

### What was tried

All but the last were on the built page, in Chromium.

- About 3,400 random steps in two tabs, on the seven nights and 2027-01-08: letters, words, Hint,
  Undo word, Start over, Redo, reloads and changes of wall. After each, both tabs agreed with a
  separately written model on the words, score, draft, lit keys, spools, glow and Redo. So did the
  records in the list of walls, whenever it was opened.
- Redo by keyboard, after 200 words (0.2 s), in a frozen tab, after Back, and after another tab
  finished the climb while Start over was asking. Double clicks on Start over and Drop.
- Storage that's full, blocked or garbled.
- The four buttons at 15 screen sizes, with mouse or touch, in play and at the ending.
- Through the rules alone: making every daily wall from 2037 to 2076, and following hints from
  5,193 first words, on the nights and each day of 2027. None circled, or gave up with a way to go.

### For the owner to decide

README.md already allows for all but the third and the last. The most harmful come first.

1. **Hint can spell a word that you may not want suggested.** On 2027-03-31, climb PALLS and follow
   the hints: MINTED, RECTUM. On 2027-02-13, after DENIABLE: MATS, PEARL, GENITALS. From the floor,
   PRICK is lit on Night 1, and ERECTION on Night 6. HOOTERS, NOOKIE and SHYSTER count as suggested
   too. Should they be unsuggested?
2. **The word list's license is still unconfirmed,** which blocks a release.
3. **Two tabs that save at the same instant can lose a save, with no warning.** With WAKE on Night 1
   and YOUR on Night 2 climbed together by a script, only one was saved, in 10 tries of 10. It isn't
   counted as a bug, since one player can't press in two tabs at once.
4. **A killed browser loses recent saves.** WAKE and LITTLE were gone after a kill one second later.
   They were kept after a normal close.
5. **A word can be accepted though no word can be climbed after it.** See DIG on 2027-07-06, and COW
   on 2029-12-23. The page says to undo. Is that what SPEC.md means by "another can begin"? A glow
   could lead into such a trap too, but a short search found no case.
6. **An earlier day's wall can be lost for good.** If it has no star, undoing its only word takes it
   off the list, and there's no way back after going to another wall.
7. **A lit peg can be off a phone's screen.** At 360 by 640 on Night 7, climb SHE FELL ASLEEP WITH
   THE, and spell RID. The only lit peg is below the picture. Its key, E, is lit.
8. **A reload loses a half-spelled word.**
9. **On a short phone, the four buttons have to be scrolled to,** as at 375 by 553 and 640 by 360.
   They fit at the ticket's 360 by 640.
