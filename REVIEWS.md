# Reviews

## 2027-01-08, of 6dbef24, looking where the review below didn't

**One bug found,** in the sound. No climb or record is harmed by it.

### The bug: a second tab plays the sounds that it missed all at once, as a loud crack

**Input.** With the sound on, open Night 1 in two tabs, and press nothing in the second. In the
first, climb WAKE and LITTLE. Switch to the second, and let its puppet catch up, which it does in
silence. Then type or click P.

**The right answer** is P's one soft note, which peaks at 0.16, where 1 is the most that can be
played. That's what the second tab gives if a letter was typed in it beforehand. README.md offers
play in several tabs, and no owner would want a key to give a burst at full volume.

**What it did.** The knocks of all ten steps sounded together with the note, and peaked at 1.5.
That's ten times as high, and past the point of clipping. It grows with the climb: 2.8 after WAKE
LITTLE PUPPET, and 5.4 on Night 7 after SHE FELL ASLEEP WITH THE LAMP STILL BURNING. The first tab
never passed 0.5. It happened on every try, in the release too, with Chromium's default rules for
sound. The peaks were measured by an AnalyserNode on the page's output, and nobody listened.

### What else was tried

All but the last were on the built page, in Chromium.

- About 1,260 random steps, 890 of them taps on pegs, among drags, pinches and canceled touches.
  They covered eight walls and eight screens, at pixel densities from 0.5 to 4, with and without
  reduced motion. The drawn letters, rings, lights and ghost's pegs agreed with a separately written
  model, except once, when the taps ended up on another wall. Item 2 below would explain that.
- The focus and the keys around dialogs, disabled buttons and Next night. Capitals, modifiers and
  letters from other alphabets. Double taps where one button takes another's place.
- Today's wall in 11 time zones and locales, on a leap day, at changes of the clocks, and when the
  zone changes with the page open.
- Copy result, Mute across tabs, high contrast, large text, ten years of saved daily walls, and
  memory over 100 changes of wall.
- Through the rules alone: following hints from 3,874 first words on 67 walls, with the plan
  forgotten after each word, as a reload does. None circled.

### For the owner to decide

The nine below still stand. These are new, and smaller.

1. **A hinted word can outlast its count, in another tab.** On Night 1, press Hint until it spells
   WAKE, and press Start over in a second tab. The first keeps WAKE and "Press Climb", with 0 hints,
   and LITTLE and PUPPET then win three stars. In one tab, WAKE would just have to be typed again.
2. **A touch at the very top of the picture opens the list of walls.** On an upright phone, Chromium
   gives a touch in the top 5 to 11 pixels to the button above, so a peg there is easy to miss.
3. **In high contrast, a lit key looks like any other in reach.** On Night 1 after W, the unlit D
   and T look like the lit A, E and O. The pegs still show which are lit.
4. **With large text, the four buttons don't fit a phone.** At 360 by 640, with the browser's text
   at 20 pixels, Hint and Start over run past the edges.
5. **Copy result's notice covers the four buttons and part of Next night** at 360 by 640, for about
   five seconds.

## 2027-01-08, of aed2dd6, after Redo was added

**No bug found.**

### What was tried

All but the last were on the built page, in Chromium.

- About 3,400 random steps in two tabs, on the seven nights and 2027-01-08: letters, words, Hint,
  Undo word, Start over, Redo, reloads and changes of wall. After each, both tabs agreed with a
  separately written model on the words, score, draft, lit keys, spools, glow and Redo. So did the
  records in the list of walls, whenever it was opened.
- Redo by keyboard, after 200 words (0.2 s), in a frozen tab, after Back, and after another tab
  finished the climb while Start over was asking. Double clicks on Start over and Drop.
- Storage that's full, blocked or garbled.
- The four buttons at 15 screen sizes, with mouse or touch, in play and at the ending.
- Through the rules alone: making every daily wall from 2037 to 2076, and following hints from
  5,193 first words, on the nights and each day of 2027. None circled, or gave up with a way to go.

### For the owner to decide

README.md already allows for all but the third and the last. The most harmful come first.

1. **Hint can spell a word that you may not want suggested.** On 2027-03-31, climb PALLS and follow
   the hints: MINTED, RECTUM. On 2027-02-13, after DENIABLE: MATS, PEARL, GENITALS. From the floor,
   PRICK is lit on Night 1, and ERECTION on Night 6. HOOTERS, NOOKIE and SHYSTER count as suggested
   too. Should they be unsuggested?
2. **The word list's license is still unconfirmed,** which blocks a release.
3. **Two tabs that save at the same instant can lose a save, with no warning.** With WAKE on Night 1
   and YOUR on Night 2 climbed together by a script, only one was saved, in 10 tries of 10. It isn't
   counted as a bug, since one player can't press in two tabs at once.
4. **A killed browser loses recent saves.** WAKE and LITTLE were gone after a kill one second later.
   They were kept after a normal close.
5. **A word can be accepted though no word can be climbed after it.** See DIG on 2027-07-06, and COW
   on 2029-12-23. The page says to undo. Is that what SPEC.md means by "another can begin"? A glow
   could lead into such a trap too, but a short search found no case.
6. **An earlier day's wall can be lost for good.** If it has no star, undoing its only word takes it
   off the list, and there's no way back after going to another wall.
7. **A lit peg can be off a phone's screen.** At 360 by 640 on Night 7, climb SHE FELL ASLEEP WITH
   THE, and spell RID. The only lit peg is below the picture. Its key, E, is lit.
8. **A reload loses a half-spelled word.**
9. **On a short phone, the four buttons have to be scrolled to,** as at 375 by 553 and 640 by 360.
   They fit at the ticket's 360 by 640.
