# The Marionette Climbs

This is a word game for one player, in a web page. A puppet with cut strings wants to reach its
maker, who sleeps at a workbench on top of a wall of lettered pegs. You spell words, and each letter
moves one of its hands or feet to a peg. There are seven walls, called nights, and one more for each
day.

The game is written in Stet, whose compiler proves many of its rules. Stet's pages are experimental,
and this one has been tried only in Chromium.

**The word list's license is unconfirmed, and must be confirmed before a release.** See
[The word list](#the-word-list).

## A first climb

You need Stet, and Node 22.15 or later. Run this in the project's folder, and then open
http://127.0.0.1:8080.

    stet run --watch

On a first visit, the page opens on Night 1 with 6 rows to go, and says "Spell a word from the lit
pegs to climb. Try WAKE." Type each of these words, and press Enter after it. A ghost shows where
the letters lead, and at Enter the puppet follows.

| You type | The page says | After Enter, the score shows |
|-|-|-|
| WAKE | WAKE climbs 1 row. It takes 2 spools. | 5 rows to go, 1 word, 2 of 4 spools |
| LITTLE | LITTLE climbs 4 rows. It takes 2 spools. | 1 row to go, 2 words, 4 of 4 spools |
| PUPPET | PUPPET reaches the workbench! | 0 rows to go, 3 words, 4 of 4 spools |

The puppet leaps onto the bench. The page says "Home in 3 words" and gives all three stars, and the
maker wakes, because the puppet has picked up all four spools of thread on its way.

## How to play

### Spelling a word

Type a letter, or tap its peg or its key. The letters that you've typed and not yet climbed are the
*draft*. Each one moves the ghost's next limb: left hand, right hand, left foot, right foot, and on
round into the next word. While you spell, the puppet fades, and the ghost's four pegs are marked in
their limbs' colors.

A limb can only move to a peg that's *in reach*. That means that no limb is on it, and that moving
there would leave all four limbs within their lengths. So a limb can't stay where it is. The chest
hangs at the middle of the four holds, so moving one limb pulls on the other three. If several pegs
in reach bear the letter, the limb takes the highest, and among level ones, the one furthest to its
own side.

**Enter** climbs the draft, **Backspace** deletes a letter, and **Esc** clears them all. A word is
*playable* if Enter would accept it next. For that, it has to be one of the built-in words, which
have three to eight letters, and each letter has to be in reach in its turn. It also has to end at
the top, or in a pose from which another word can begin.

To look along a tall wall, drag it, scroll it, or press **↑** and **↓**.

### Lit pegs

The pegs that you can take have a ring, and those that lead to a playable, *suggested* word are lit.
Every word is suggested, except for a short list of those that are coarse or aren't really words. An
unsuggested word lights no peg and is never hinted. It can still be typed, previewed and climbed,
and counts as a word that can begin. Where the draft can't be climbed and begins only such words,
the page says so, as in "No lit letter follows CRET." If the draft is empty, it says "No letter is
lit here. Undo a word."

### Reaching the top

Every wall was lettered around a *verse*, which is a line of words that's known to climb it. Night
1's is "wake little puppet". Every wall also has a *par*, which is the number of words to aim for.
Par allows three words for every eight rows, rounded up, and is never less than the verse needs.

End a word with a hand on the top row to win a star, and to learn the verse. There's another star
for making par or better, and one for never pressing Hint during that climb. Press the wall's name
for the list of walls, which shows your best result on each.

### Spools

Every wall has four spools of thread, one for each limb. A limb takes its own by landing on that peg
at any letter of a climbed word, and wears it from then on. Other limbs can use the peg, and take
nothing. The ghost previews a taking, and undoing the word puts the spool back. Spools never change
where a letter goes, or which pegs are lit. Each hangs just under its peg, in its limb's color and
with its initials, such as LF for the left foot.

They hang on the verse's route, so all four can be brought home within par. The left foot's is hung
first, nearest one fifth of the top row's number, then the left hand's at two fifths, the right
foot's at three and the right hand's at four. Each goes on a peg that the verse puts its limb on,
and the earliest wins a tie. None hangs on a starting peg, or with another.

A spool *glows* while a playable, suggested word would take it, and that word is the draft or begins
with it. The glow is a white star behind the spool, and doesn't count as a hint.

No spool is needed to finish, or for a star, but the maker wakes only for all four. The list of
walls shows the most that one finish has brought home, which needn't be the finish with the best
stars.

### Hints

**Hint** spells one more letter of a way to the top, and takes off any letters that disagree with
it. It spells the verse while your words and your draft follow that. Otherwise it heads for a word
that takes a glowing spool, if it finds a way to the top with one.

Each press that changes the draft is counted. A press that only confirms the word, or sees no way
up, raises a count of 0 to 1 and leaves a higher one alone.

### Undo word, Start over and Redo

**Undo word** drops the last word and the draft. It's free, and leaves the count of hints as it is.
**Start over** drops the whole climb, and asks first if that has two words or more. Only starting
over clears the count of hints, since that's a new climb.

**Redo** takes back the latest Undo word or Start over, and further presses take back the earlier
ones, newest first. It climbs an undone word again, or brings back a dropped climb all at once, and
it clears the draft. With nothing to redo, it's disabled.

A dropped climb comes back with its count of hints, added to any that have been counted since. So
Redo never lowers the count, and can't win back "No hints". A Start over that cleared only a count
is taken back like any other.

Climbing a word leaves nothing to redo, and so does a reload or going to another wall. Typing,
deleting, a refused word and Hint don't affect it.

### Sound, contrast and large text

A sound that can't be played when it's due is never played later. That goes for a tab where nothing
has been pressed yet, and for the rest of a tune that the browser interrupts. The newest sound waits
up to a quarter of a second for the speakers to wake, so that a first key still has its note.

In high contrast, a lit key is solid, an unlit key in reach has an outline, and a key out of reach
is a bare letter. Climb is solid when the draft can be climbed.

At widths from 320 pixels, with the browser's text from 16 to 24 pixels, no button passes a side of
the screen. Large text keeps its size, so the buttons take more lines, and may have to be scrolled
down to. With 16-pixel text, Hint, Undo word, Redo and Start over share one line.

## Saving, and playing in several tabs

The browser remembers which wall you're on, and for each wall, your words, your count of hints and
your best result. A climb is saved whenever you climb a word, or press Hint, Undo word, Start over
or Redo. A result from before there were spools shows none until a finished climb on that wall is
made or opened.

A daily wall stays in the list once a word has been climbed or Hint pressed there, whatever is
undone or dropped later. With no word and no star, it says "Not climbed". One that was only looked
at, or typed on, goes when its day ends.

Tabs that are on the same wall share one climb, but each has its own draft, its own answer from Hint
and its own presses to redo. When one tab changes the climbed words or starts over, the others lose
all three, since those no longer follow on from the climb. Another tab's Hint leaves them alone, as
does anything done on another wall.

A browser may put a tab to sleep, so that it misses a change to the climb. The next press there that
would be saved only brings it up to date, and the page says that the climb has changed in another
tab. That tab then loses the same three things, and a press of Hint gives no answer and isn't
counted. A Start over that it slept through counts as a change, even if the words and the hints have
since come back to what they were.

## What is proved, and what is only tested

A rule that's proved holds for every input, while one that's tested has been tried on some. These
two commands check the proofs and run the tests. The tests need Chromium, and take some minutes.

    stet prove --thorough
    stet test --thorough --scripts

The proofs cover the rules, and not the page around them. So for every row below, it's only tested
that the keys, taps and buttons use the right rule, on the wall that's shown and with the words that
can be played there. It's also only tested that the answer is drawn, read out, saved and shown in
other tabs, and that the two word lists are read correctly. The sound, high contrast and large text
are only tested, and the proofs don't rule out a crash.

### Moving and climbing

| Proved | Only tested |
|-|-|
| No two limbs share a peg, on the puppet or its ghost. | There are pegs under the starting pose. |
| No limb stretches beyond its length, in any pose. | A stretch is measured from the limb's joint, and a drawn limb keeps its length between poses. |
| A letter moves just the limb whose turn it is. | The turn passes from limb to limb, in the right order. |
| The limb takes the highest peg in reach that bears the letter, whenever there is one. | Among level pegs, it takes the one furthest to its own side. |
| Until the climb is over, any letter in reach can be added to the draft, up to eight. Deleting takes off just the last. The ghost is always where the draft leads. | |
| A word is accepted exactly when it's in the list, and ends at the top or with another word in reach. That other word may itself be refused: see Limits. A refusal has the right reason, and changes nothing. | The page puts each refusal into the right words. |
| Climbing a word puts the puppet where its ghost was, and empties the draft. Undo word drops the last word and the draft. Neither changes the wall or an earlier word. | Start over goes back to the floor. |
| Redo brings back the words, the pose and the spools from before Undo word or Start over. Further presses take back the earlier ones in turn. | What can be redone is forgotten at the right times. |
| Redo never drops a word or lowers the count of hints, and a dropped climb brings its count back. | |
| The climb is over at the first word that ends with a hand on the top row. | The page then shows the ending. |

### Lights and hints

| Proved | Only tested |
|-|-|
| Every playable word is found, and no other. A peg that you can take is lit exactly when its letter leads on to a playable, suggested word. | |
| Following the lights always ends in a playable, suggested word, though not always in a way up. "Pick a lit letter" is said only when one is lit. | The page's other remarks are right, and so is the first night's welcome. |
| The way up that Hint finds goes on from your words to the top, by suggested words alone. That's checked on every call. | The word that it spells is the next on that way, and hints alone lead home. |
| While your words follow the verse, Hint always finds a way up. It's the verse itself if your draft follows that too. | It finds one elsewhere too. The search is limited, and says so if it gives up. |
| Spools change a hint only to a word that goes on from your draft and takes one. That's checked on every call. | Hint does head for a glowing spool when there's a way up with one. |
| A hint keeps the letters that agree with its word, and adds the next. | |
| Only Hint looks for a way up. Once a press is counted, the count misses "No hints". A press adds one, unless it leaves the draft alone and a hint is already counted. | Every press is counted, only starting over clears the count, and a count of 0 earns the star. |

### Walls and spools

| Proved | Only tested |
|-|-|
| Every wall's verse climbs it, using words from the list. That's checked each time a wall is made. Par is never less than the verse's number of words. | Making a wall succeeds, and gives the same pegs each time, for the seven nights and each day from 2027 to 2036. |
| Every wall has a spool for each limb, on four different pegs, none of them a starting peg. Its verse takes all four. | Each hangs on the right one of the verse's pegs. |
| A spool is taken exactly when a letter of a climbed word has sent its limb to its peg. A word takes just those that the ghost previewed, and undoing it puts back just those. | The maker wakes only for all four. |
| A spool glows exactly when it would be taken by a playable, suggested word that is the draft or begins with it. At the top, none glows. | |

### Saving

These are about one save at a time. See Limits for two at once.

| Proved | Only tested |
|-|-|
| On the same wall, a climb's saved words bring back all of its moves. If the rules refuse a saved word, the climb stops just before it. | |
| A save replaces a wall's climb exactly when that's still the one that the tab last saw. It touches no other wall's. | The tab keeps track of what it last saw, Start over clears every tab's draft, and older saves open. |
| Every wall that has a save is in the list of walls, even with no words left, and no later save takes it out. | Climbing a word or pressing Hint saves a wall, and looking or typing doesn't. The list is in the right order, and today's wall changes at midnight. |
| A finish never lowers any wall's stars, and a better one raises its own wall's. | The stars are counted correctly, and fewer words break a tie. |
| A wall's record of spools is the most that's been recorded there. | It's recorded just when a climb is finished, or a finished one is opened. |

## Limits

- The word that can begin next need only be in the list and in reach. So DIG on 2027-07-06 is
  accepted, though every word after it is a dead end, and the player is told to undo. Nor can the
  top be reached from every pose that has a playable word.
- A half-spelled word isn't saved. It's lost at a reload or a change of wall, though any hints that
  it took stay counted.
- The unsuggested words were picked by hand, so some coarse words are still lit and hinted. PRICK is
  lit on Night 1, for example, and Hint spells RECTUM on 2027-03-31, after PALLS and MINTED.
- On a phone, a peg in reach is now and then off the screen. Its key still works.
- On an upright phone, a touch in the top 11 pixels or so of the picture can open the list of walls.
- On a short screen, such as 375 by 553 or 640 by 360, Hint and the buttons beside it have to be
  scrolled to.
- On a phone, Copy result's notice covers those buttons and part of Next night for some seconds.
- A glow looks one word ahead, so the word that takes the spool may lead into a trap, where there
  are words to spell and no way up.
- A browser that's killed can lose its last minute of saves.
- If two tabs save at the same instant, one save can be lost, with no warning.

### How far a hint searches

The search tries the highest poses first, and gives up after 2,000. These figures are for an empty
draft, and leave out spools. With a draft that leads nowhere, a hint searches twice, and a glowing
spool with no way up costs one search more. Times are from headless Chromium, and a phone will be
slower.

| From | Poses tried | Slowest timed | Gave up with a way to go |
|-|-|-|-|
| All 749,000 poses that a word can end in, on the seven nights | about 20 at most | 55 ms | 8 times, where every way has an unsuggested word |
| All 91,000 on 2027-05-15, the hardest daily wall found | about 1,000 at most | 520 ms | never |
| 85,000 random poses, over every day from 2027 to 2036 | | | never |

The second row, and the first's poses and time, were measured once by a copy of the search, with a
shorter list of unsuggested words. rules/hints.tests keeps their hardest poses. About one pose in
7,000 on the nights is a trap.

This command repeats the third row in a few minutes, so run it after changing the search or the
unsuggested words. It also looks for a hint that passes over a spool with a way up, and found none.

    stet build slow/hint_survey.stet && tmp/hint_survey

## The code

The program is in site/src, and `stet release` writes the finished site to site/dist.

- rules/ has the game and its claims, and knows nothing of the page.
  - Begin at pose.stet, board.stet and climb.stet. search.stet finds the playable words.
  - lights.stet, glow.stet and hints.stet are the three kinds of help that a player gets.
  - levels.stet lists the walls, and lettering.stet makes each one from its verse.
  - spools.stet works out the spools from a climb's words, so only each wall's record is saved.
  - setbacks.stet keeps what Undo word and Start over have dropped, for Redo.
  - progress.stet has the types that are saved.
- game.stet has the climb that's under way and the player's actions, and remarks.stet has what the
  page says about them.
- saves.stet keeps the game in the browser's storage, and follows other tabs.
- scene/ moves the picture, paint/ draws it, and stage.stet is the canvas. paint/picture.stet puts
  the layers in order.
- panel/ has the controls, and app.stet puts the page together.
- sound.stet plays the sounds, and today.stet follows the date.

The dialogs, toasts, tooltips, icons, gestures and look are Stet's. Two parts that might have fitted
were left. widgets/shortcuts is for commands, and nearly every key here is a letter being typed.
extra/undo keeps copies of a value, but a climb is already the list of its own moves. Redo doesn't
use it either, since an old copy would lose the hints counted since, and it keeps only so many
steps.

### The tests

A file's own tests are beside it, as climb.tests is beside climb.stet. remarks.tests also compares
the lights and the glow with a plain model. The tests that open the page are in site/src/page_tests,
where they're filed by subject and share helpers.tests.

| File | What it tests |
|-|-|
| spelling.tests | typing a word, its preview and its refusal |
| lights.tests | the lit keys, and unsuggested words |
| spools.tests | taking spools, their glow and their record |
| hints.tests | what Hint spells, and its count |
| undo_and_redo.tests | Undo word, Start over and Redo |
| ending.tests | the stars, Copy result and the best result |
| saving.tests | reloads, and old or damaged saves |
| two_tabs/ | everything with a second tab, whether it's awake, asleep or on an older page |
| daily_walls.tests | today's wall, midnight and earlier days |
| controls.tests | the focus, the dialogs, Mute and stray clicks |
| stage.tests | what the canvas shows, tapping it and dragging it |
| layout.tests | phones, and windows of other shapes |

The scripts in test/ drive the built page in Chromium, for what a page test can't reach: sound,
forced colors and the size of text. To run one alone, run `stet build` and then, for example,
`SITE=site/tmp/site test/sound.mjs`.

## The word list

site/src/rules/words.txt has about 40,000 words. They're the lowercase American words of Vim's
English spelling list, with a few common spellings added. **Nobody has confirmed that its license
allows this use.**

Abbreviations, slurs and obscenities were weeded out by hand, and some remain. The unsuggested words
are in rules/unsuggested_words.txt, which is safe to add to. Removing a word from words.txt cuts
short any saved climb that used it, or that needed it to go on.
