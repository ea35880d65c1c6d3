# The Marionette Climbs

A word game on a canvas. A puppet with cut strings climbs a wall of lettered pegs toward its
sleeping maker. There are seven walls, and one more for each day.

It's written in Stet, whose pages are experimental. It has been tried only in Chromium.

    stet run --watch                    # serves the page, and needs Node 22.15 or later
    stet prove --thorough
    stet test --thorough --scripts      # needs Chromium
    stet release                        # writes the site to site/dist
    stet build slow/hint_survey.stet && tmp/hint_survey     # tries hints on ten years of walls

## How to play

Type a letter, or tap its peg or its key. Each letter moves the next limb of a ghost: left hand,
right hand, left foot, right foot, and on round into the next word. The pegs that you can take have
a ring, and those that lead to a suggested word are lit. While you spell, the puppet fades, and the
ghost's four pegs are marked in their limbs' colors. **Enter** climbs the word, **Backspace**
deletes a letter, and **Esc** clears them all. To look along a tall wall, drag it, scroll it, or
press **↑** and **↓**.

Every word is suggested except those in rules/unsuggested_words.txt, which are coarse or aren't
really words. An *unsuggested* word lights no peg and is never hinted. It can still be typed,
previewed and climbed, and counts as a word that can begin. Where the draft can't be climbed and
begins only such words, the page says "No lit letter follows CRET." If the draft is empty, it says
"No letter is lit here. Undo a word."

End a word with a hand on the top row to win a star, and to learn the verse that the wall was
lettered around. There's another star for making par, and one for never pressing Hint during that
climb. A hint spells one more letter of a way to the top, and each press that changes the draft is
counted. A press that only confirms the word, or sees no way up, raises a count of 0 to 1 and leaves
a higher one alone. Undoing a word is free, but only starting over clears the count, since that's a
new climb.

The browser remembers your place, your count of hints and your best result on each wall. Tabs that
are on the same wall share one climb. If a tab has slept through a change to it, its next Hint only
brings it up to date: there's no answer, and nothing is counted. A daily wall stays in the list
while it has a word or a star saved.

### Redo

**Redo** takes back the latest Undo word or Start over, and further presses take back the earlier
ones, newest first. It climbs an undone word again, or brings back a dropped climb all at once. It
clears the draft, and the result is saved like any other. With nothing to redo, it's disabled.

A dropped climb comes back with its count of hints, added to any that have been counted since. So
Redo never lowers the count, and can't win back "No hints". A Start over that cleared only a count
is taken back like any other.

Climbing a word leaves nothing to redo. Typing, deleting, a refused word and Hint don't affect it.
What can be redone belongs to the tab, and is forgotten at a reload or on going to another wall.
It's also forgotten when another tab changes this wall's words or starts over, since it no longer
follows on from the climb. If a tab has slept through a change to the climb, its Redo only brings it
up to date, and leaves nothing to redo.

### Spools

Every wall has four spools of thread, one for each limb. A limb takes its own by landing on that peg
at any letter of a climbed word, and wears it from then on. Other limbs can use the peg, and take
nothing. The ghost previews a taking, and undoing the word puts the spool back. Spools never change
where a letter goes, or which pegs are lit. Each hangs just under its peg, in its limb's color and
with its initials, such as LF for the left foot.

They hang on the verse's route, so all four can be brought home within par. The left foot's is hung
first, nearest one fifth of the top row's number, then the left hand's at two fifths, the right
foot's at three and the right hand's at four. Each goes on a peg that the verse puts its limb on,
and the earliest wins a tie. None hangs on a starting peg, or with another.

A spool *glows* while a playable, suggested word would take it, and that word is the draft or begins
with it. The glow is a white star behind the spool, and isn't a hint. Hint spells the verse while
the words and the draft follow it. Otherwise it heads for a word that takes a glowing spool, if it
finds a way to the top with one.

No spool is needed to finish, or for a star, but the maker wakes only for all four. The list of
walls shows the most that one finish has brought home, which needn't be the finish with the best
stars. A result from before there were spools shows none until a finished climb on that wall is made
or opened.

## The rules that it keeps

The chest hangs at the middle of the four holds. A peg is *in reach* if no limb is on it, and moving
there would leave all four limbs within their lengths. So a limb can't stay where it is.

| Proved | Only tested |
|-|-|
| No two limbs share a peg, in any pose of the puppet or its ghost. | That the picture puts them on those pegs, and that a tap takes the peg under it. The figures are checked on every night, and pixels and taps on four walls, scrolled, dragged and on a simulated phone. |
| In no pose is a limb's measured stretch more than its length. | The measuring, and that a drawn limb keeps its length between poses. |
| A letter moves just one limb, and passes the turn on. | The order of the cycle. |
| The limb takes a peg in reach that bears the letter, and no such peg is higher. If there's such a peg, it finds one. | That among level pegs, it takes the one furthest to its own side. |
| A letter in reach is added to the draft, up to eight. Deleting takes off just the last, and the ghost is always where the draft leads. | That the keys and buttons do those things. |
| A word is accepted exactly when it's in the list, and ends at the top or where another can be spelled. Otherwise the right reason is given, and the climb stays as it was. | Reading the list from its file, and the wording of a refusal. The list's order is checked as the page is built. |
| Climbing records the draft, empties it, and puts the puppet where its ghost was. Undo drops the last word and the draft. Neither changes the board or an earlier word. | That the board being climbed is the one that's drawn. |
| Redo after Undo word or Start over gives the words from before, and leaves the earlier presses to be taken back in turn. Replaying those words gives the same pose and spools. Redo drops no word, and its count of hints is at least the current one and the dropped one. | That the buttons note each press, and replay and save what Redo gives. When there stops being anything to redo. That the four buttons fit on a phone. |
| The climb is over at the first word that ends with either hand on the top row. | The ending. |
| The search finds just the words that can be played. Every letter in reach is offered, and is lit exactly when one of the given words that isn't unsuggested goes on with it. | That the page gives the search's words to the lighting, draws the result and tells a screen reader. Reading the unsuggested words from their file. |
| Below the top, a draft that begins a playable, suggested word either is one or has a lit letter to follow it. The remark "Pick a lit letter" comes only when one is lit. | The other remarks, which are compared with a plain model for every draft from five poses. That the first night's welcome has lit pegs to point to. |
| A replay stays on its board, and takes the words in order until the rules refuse one. On the same board, a climb's words bring back all of its moves. | Saving the words, and that the board is the same. Every peg is pinned, for the seven nights and each day from 2027 to 2036. |
| A saved climb is replaced exactly when the save names it as the one that it last saw. No other wall's is touched. | That a tab names the one that it showed, and follows the other tabs. |
| Every wall with a word or a star saved is among those offered. | Drawing that list, its order, and that today's wall changes at midnight. |
| Every wall's verse is made of built-in words that lead from the floor to the top, within par. That holds because the verse is replayed and checked each time a wall is made. | That making a wall succeeds, for those nights and days, and that there are pegs under the first pose. |
| The plan that hints follow goes on from your words to the top. None of its new words is unsuggested. Both are checked on every call. Given the verse, there's a plan anywhere along it, including the floor. | That the page gives it the verse, and that a plan is found elsewhere. The search is limited, and says so if it gives up. |
| Hint's plan is the verse while the words and the draft follow it. Otherwise it's the plan above, or one whose next word goes on from the draft and takes a spool, which is checked on every call. | That it does head for a glowing spool when there's a way up with one, and that hints alone lead home. |
| A hint keeps the letters that agree with its word, and adds the next. | That its word is the plan's next. |
| Counting a press of Hint leaves a count that misses "No hints". It adds one, unless the draft is unchanged and the count is already above 0, or the count can go no higher. Only Hint asks for a plan. | That every press is counted, saved and shared between tabs, that only starting over clears the count, and that a count of 0 earns the star. |
| Every wall has a spool for each limb, on four different pegs, none of them a starting peg. Its verse takes all four, and reaches the top within par. | Which of the verse's pegs each hangs on, compared with a plain model for the nights and a year of days. |
| A spool is taken exactly when a letter of a climbed word has sent its limb to its peg. Climbing a word takes just those that the ghost previewed, so undoing it puts back just those. | That the score, the remark, the picture and the ending show them, after a reload and in another tab too. That the maker wakes only for all four. |
| Below the top, a spool glows exactly when one of the given words that isn't unsuggested, and is the draft or begins with it, would take it. At the top, none does. | That the page gives it the search's words, draws the glow and tells a screen reader. |
| Recording a count of spools keeps the greater of it and that wall's record, and changes no other wall's. | That it's recorded just when a climb is finished, or a finished one is opened, and that older saves open. |
| Recording a finish never lowers the stars of any wall. It keeps the old result or the new, and changes nothing else. | Counting the stars, breaking a tie, and saving them. |

Nothing about the views or the painting is proved, and no test listens to the sound. The proofs are
about calls that return, so they don't rule out a panic.

## Limits

- **The word list's license is unconfirmed, and must be confirmed before a release.**
- The word that can begin next need only be in the list and in reach. So DIG on 2027-07-06 is
  accepted, though every word after it is a dead end, and the player is told to undo. Nor can the
  top be reached from every pose that has a playable word.
- A half-spelled word isn't saved. It's lost at a reload or a change of wall, though any hints that
  it took stay counted.
- The unsuggested words were picked by hand, and some may be missing.
- On a phone, a peg in reach is now and then off the screen. Its key still works.
- A glow looks one word ahead, so the word that takes the spool may lead into a trap.
- A browser that's killed can lose its last minute of saves.

## How far a hint searches

The search tries the highest poses first, and gives up after 2,000. These figures are for an empty
draft, and leave out spools. With a draft that leads nowhere, a hint searches twice, and a glowing
spool with no way up costs one search more. Times are from headless Chromium, and a phone will be
slower.

| From | Poses tried | Slowest timed | Gave up with a way to go |
|-|-|-|-|
| All 749,000 poses that a word can end in, on the seven nights | about 20 at most | 55 ms | 8 times, where every way has an unsuggested word |
| All 91,000 on 2027-05-15, the hardest daily wall found | about 1,000 at most | 520 ms | never |
| 85,000 random poses, over every day from 2027 to 2036 | | | never |

The second row, and the first's poses and time, were measured once by a copy of the search, with a
shorter list of unsuggested words. rules/advice.tests keeps their hardest poses.
slow/hint_survey.stet repeats the third, so run it after changing the search or that list. It also
looks for a hint that passes over a spool with a way up, and found none. About one pose in 7,000 on
the nights is a trap, with words to spell and no way up.

## The code

In site/src:

- rules/ has the game, with its claims and no page. Begin at pose.stet, board.stet and climb.stet.
  spools.stet works out the spools from a climb's words, so only each wall's record of them is saved.
  setbacks.stet keeps what Undo word and Start over have dropped, for Redo.
- game.stet has the state, and remarks.stet what the page says about it.
- scene/ moves the picture, paint/ draws it, and stage.stet is the canvas.
- panel/ has the controls.

The dialogs, toasts, tooltips, icons, gestures and look are Stet's. Two parts that might have fitted
were left. widgets/shortcuts is for commands, and nearly every key here is a letter being typed.
extra/undo keeps copies of a value, but a climb is already the list of its own moves. Redo doesn't
use it either, since an old copy would lose the hints counted since, and it keeps only so many steps.

rules/words.txt has about 40,000 words of three to eight letters. They're the lowercase American
words of Vim's English spelling list, with a few common spellings added. Abbreviations, slurs and
obscenities were weeded out by hand, and some remain. Those that are known are in
rules/unsuggested_words.txt, which is safe to add to. Removing a word from words.txt cuts short any
saved climb that used it, or that needed it to go on.
