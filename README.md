# The Marionette Climbs

A word game on a canvas. A puppet with cut strings climbs a wall of lettered pegs toward its
sleeping maker. There are seven walls, and one more for each day.

It's written in Stet, whose pages are experimental. It has been tried only in Chromium.

    stet run --watch                    # serves the page, and needs Node 22.15 or later
    stet prove --thorough
    stet test --thorough --scripts      # needs Chromium
    stet release                        # writes the site to site/dist
    stet build slow/hint_survey.stet && tmp/hint_survey     # tries hints on ten years of walls

## How to play

Type a letter, or tap its peg or its key. Each letter moves the next limb of a ghost: left hand,
right hand, left foot, right foot, and on round into the next word. The pegs that you can take have
a ring, and those that lead to a suggested word are lit. While you spell, the puppet fades, and the
ghost's four pegs are marked in their limbs' colors. **Enter** climbs the word, **Backspace**
deletes a letter, and **Esc** clears them all. To look along a tall wall, drag it, scroll it, or
press **↑** and **↓**.

Every word is suggested except those in rules/unsuggested_words.txt, which are coarse or aren't
really words. An *unsuggested* word lights no peg and is never hinted. It can still be typed,
previewed and climbed, and counts as a word that can begin. Where the draft can't be climbed and
begins only such words, the page says "No lit letter follows CRET." If the draft is empty, it says
"No letter is lit here. Undo a word."

End a word with a hand on the top row to win a star, and to learn the verse that the wall was
lettered around. There's another star for making par, and one for never pressing Hint during that
climb. A hint spells one more letter of a way to the top, and each press that changes the draft is
counted. A press that only confirms the word, or sees no way up, raises a count of 0 to 1 and leaves
a higher one alone. Undoing a word is free, but only starting over clears the count, since that's a
new climb.

The browser remembers your place, your count of hints and your best result on each wall. Tabs that
are on the same wall share one climb. Start over clears the draft and Hint's answer in all of them,
even one that slept through it. Another tab's Hint leaves your draft alone, as does anything done on
another wall. If a tab has slept through a change to the climb, its next Hint only brings it up to
date: there's no answer, and nothing is counted.

A daily wall stays in the list once a word has been climbed or Hint pressed there, whatever is
undone or dropped later. With no word and no star, it says "Not climbed". One that was only looked
at, or typed on, goes when its day ends.

### Sound, contrast and large text

A sound that can't be played when it's due is never played later. That goes for a tab where nothing
has been pressed yet, and for the rest of a tune that the browser interrupts. The newest sound waits
up to a quarter of a second for the speakers to wake, so that a first key still has its note.

In high contrast, a lit key is solid, an unlit key in reach has an outline, and a key out of reach
is a bare letter. Climb is solid when the draft can be climbed.

At widths from 320 pixels, with the browser's text from 16 to 24 pixels, no button passes a side of
the screen. Large text keeps its size, so the buttons take more lines, and may have to be scrolled
down to. With 16-pixel text, Hint, Undo word, Redo and Start over share one line.

### Redo

**Redo** takes back the latest Undo word or Start over, and further presses take back the earlier
ones, newest first. It climbs an undone word again, or brings back a dropped climb all at once. It
clears the draft, and the result is saved like any other. With nothing to redo, it's disabled.

A dropped climb comes back with its count of hints, added to any that have been counted since. So
Redo never lowers the count, and can't win back "No hints". A Start over that cleared only a count
is taken back like any other.

Climbing a word leaves nothing to redo. Typing, deleting, a refused word and Hint don't affect it.
What can be redone belongs to the tab, and is forgotten at a reload or on going to another wall.
It's also forgotten when another tab changes this wall's words or starts over, since it no longer
follows on from the climb. If a tab has slept through a change to the climb, its Redo only brings it
up to date, and leaves nothing to redo.

### Spools

Every wall has four spools of thread, one for each limb. A limb takes its own by landing on that peg
at any letter of a climbed word, and wears it from then on. Other limbs can use the peg, and take
nothing. The ghost previews a taking, and undoing the word puts the spool back. Spools never change
where a letter goes, or which pegs are lit. Each hangs just under its peg, in its limb's color and
with its initials, such as LF for the left foot.

They hang on the verse's route, so all four can be brought home within par. The left foot's is hung
first, nearest one fifth of the top row's number, then the left hand's at two fifths, the right
foot's at three and the right hand's at four. Each goes on a peg that the verse puts its limb on,
and the earliest wins a tie. None hangs on a starting peg, or with another.

A spool *glows* while a playable, suggested word would take it, and that word is the draft or begins
with it. The glow is a white star behind the spool, and isn't a hint. Hint spells the verse while
the words and the draft follow it. Otherwise it heads for a word that takes a glowing spool, if it
finds a way to the top with one.

No spool is needed to finish, or for a star, but the maker wakes only for all four. The list of
walls shows the most that one finish has brought home, which needn't be the finish with the best
stars. A result from before there were spools shows none until a finished climb on that wall is made
or opened.

## The rules that it keeps

The proofs cover the rules, and not the page around them. So for every row below, it's only tested
that the keys, taps and buttons use the right rule, on the wall that's shown and with the words that
can be played there. It's also only tested that the answer is drawn, read out, saved and shown in
other tabs, and that the two word lists are read correctly. The sound, high contrast and large text
are only tested, and the proofs don't rule out a crash.

The *draft* is the word that you're spelling, and a word is *playable* if it would be accepted next.
The chest hangs at the middle of the four holds. A peg is *in reach* if no limb is on it, and moving
there would leave all four limbs within their lengths. So a limb can't stay where it is.

### Moving and climbing

| Proved | Only tested |
|-|-|
| No two limbs share a peg, on the puppet or its ghost. | That there are pegs under the starting pose. |
| No limb stretches beyond its length, in any pose. | How a stretch is measured, and that a drawn limb keeps its length between poses. |
| A letter moves just the limb whose turn it is. | That the turn passes from limb to limb, in the right order. |
| The limb takes the highest peg in reach that bears the letter, whenever there is one. | That among level pegs, it takes the one furthest to its own side. |
| Until the climb is over, any letter in reach can be added to the draft, up to eight. Deleting takes off just the last. The ghost is always where the draft leads. | |
| A word is accepted exactly when it's in the list, and ends at the top or with another word in reach. That other word may itself be refused: see Limits. A refusal has the right reason, and changes nothing. | The wording of a refusal. |
| Climbing a word puts the puppet where its ghost was, and empties the draft. Undo word drops the last word and the draft. Neither changes the wall or an earlier word. | That Start over goes back to the floor. |
| Redo brings back the words, the pose and the spools from before Undo word or Start over. Further presses take back the earlier ones in turn. | When there stops being anything to redo. |
| Redo never drops a word or lowers the count of hints, and a dropped climb brings its count back. | |
| The climb is over at the first word that ends with a hand on the top row. | The ending. |

### Lights and hints

| Proved | Only tested |
|-|-|
| Every playable word is found, and no other. A peg that you can take is lit exactly when its letter leads on to a playable, suggested word. | |
| Following the lights always ends in a playable, suggested word, though not always in a way up. "Pick a lit letter" is said only when one is lit. | The other remarks, and the first night's welcome. |
| The way up that Hint finds goes on from your words to the top, by suggested words alone. That's checked on every call. | That the word it spells is the next on that way, and that hints alone lead home. |
| While your words follow the verse, Hint always finds a way up. It's the verse itself if your draft follows that too. | That it finds one elsewhere. The search is limited, and says so if it gives up. |
| Spools change a hint only to a word that goes on from your draft and takes one. That's checked on every call. | That Hint does head for a glowing spool when there's a way up with one. |
| A hint keeps the letters that agree with its word, and adds the next. | |
| Only Hint looks for a way up. Once a press is counted, the count misses "No hints". A press adds one, unless it leaves the draft alone and a hint is already counted. | That every press is counted, that only starting over clears the count, and that a count of 0 earns the star. |

### Walls and spools

| Proved | Only tested |
|-|-|
| Every wall's verse climbs it, using words from the list. That's checked each time a wall is made. Par is never less than the verse's number of words. | That making a wall succeeds, and gives the same pegs each time, for the seven nights and each day from 2027 to 2036. |
| Every wall has a spool for each limb, on four different pegs, none of them a starting peg. Its verse takes all four. | Which of the verse's pegs each hangs on. |
| A spool is taken exactly when a letter of a climbed word has sent its limb to its peg. A word takes just those that the ghost previewed, and undoing it puts back just those. | That the maker wakes only for all four. |
| A spool glows exactly when it would be taken by a playable, suggested word that is the draft or begins with it. At the top, none glows. | |

### Saving

These are about one save at a time. If two tabs save at the same instant, one save can be lost.

| Proved | Only tested |
|-|-|
| On the same wall, a climb's saved words bring back all of its moves. If the rules refuse a saved word, the climb stops just before it. | |
| A save replaces a wall's climb exactly when that's still the one that the tab last saw. It touches no other wall's. | That the tab keeps track of what it last saw, that Start over clears every tab's draft, and that older saves open. |
| Every wall that has a save is in the list of walls, even with no words left, and no later save takes it out. | That climbing a word or pressing Hint saves a wall, and looking or typing doesn't. The list's order, and that today's wall changes at midnight. |
| A finish never lowers any wall's stars, and a better one raises its own wall's. | Counting the stars, and that fewer words break a tie. |
| A wall's record of spools is the most that's been recorded there. | That it's recorded just when a climb is finished, or a finished one is opened. |

## Limits

- **The word list's license is unconfirmed, and must be confirmed before a release.**
- The word that can begin next need only be in the list and in reach. So DIG on 2027-07-06 is
  accepted, though every word after it is a dead end, and the player is told to undo. Nor can the
  top be reached from every pose that has a playable word.
- A half-spelled word isn't saved. It's lost at a reload or a change of wall, though any hints that
  it took stay counted.
- The unsuggested words were picked by hand, and some may be missing.
- On a phone, a peg in reach is now and then off the screen. Its key still works.
- A glow looks one word ahead, so the word that takes the spool may lead into a trap.
- A browser that's killed can lose its last minute of saves.

## How far a hint searches

The search tries the highest poses first, and gives up after 2,000. These figures are for an empty
draft, and leave out spools. With a draft that leads nowhere, a hint searches twice, and a glowing
spool with no way up costs one search more. Times are from headless Chromium, and a phone will be
slower.

| From | Poses tried | Slowest timed | Gave up with a way to go |
|-|-|-|-|
| All 749,000 poses that a word can end in, on the seven nights | about 20 at most | 55 ms | 8 times, where every way has an unsuggested word |
| All 91,000 on 2027-05-15, the hardest daily wall found | about 1,000 at most | 520 ms | never |
| 85,000 random poses, over every day from 2027 to 2036 | | | never |

The second row, and the first's poses and time, were measured once by a copy of the search, with a
shorter list of unsuggested words. rules/hints.tests keeps their hardest poses.
slow/hint_survey.stet repeats the third, so run it after changing the search or that list. It also
looks for a hint that passes over a spool with a way up, and found none. About one pose in 7,000 on
the nights is a trap, with words to spell and no way up.

## The code

In site/src:

- rules/ has the game, with its claims and no page. Begin at pose.stet, board.stet and climb.stet.
  spools.stet works out the spools from a climb's words, so only each wall's record of them is saved.
  setbacks.stet keeps what Undo word and Start over have dropped, for Redo.
- game.stet has the state, and remarks.stet what the page says about it.
- scene/ moves the picture, paint/ draws it, and stage.stet is the canvas.
- panel/ has the controls.

The scripts in test/ drive the built page in Chromium, for what a page test can't reach: sound,
forced colors and the size of text. To run one alone, `stet build`, and then, for example,
`SITE=site/tmp/site test/sound.mjs`.

The dialogs, toasts, tooltips, icons, gestures and look are Stet's. Two parts that might have fitted
were left. widgets/shortcuts is for commands, and nearly every key here is a letter being typed.
extra/undo keeps copies of a value, but a climb is already the list of its own moves. Redo doesn't
use it either, since an old copy would lose the hints counted since, and it keeps only so many steps.

rules/words.txt has about 40,000 words of three to eight letters. They're the lowercase American
words of Vim's English spelling list, with a few common spellings added. Abbreviations, slurs and
obscenities were weeded out by hand, and some remain. Those that are known are in
rules/unsuggested_words.txt, which is safe to add to. Removing a word from words.txt cuts short any
saved climb that used it, or that needed it to go on.
