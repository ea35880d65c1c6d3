# The Marionette Climbs

A word game on a canvas. A puppet with cut strings climbs a wall of lettered pegs toward its
sleeping maker. There are seven walls, and one more for each day.

It's written in Stet, whose pages are experimental. It has been tried only in Chromium.

    stet run --watch                    # serves the page, and needs Node 22.15 or later
    stet prove --thorough
    stet test --thorough --scripts      # needs Chromium
    stet release                        # writes the site to site/dist

## How to play

Type a letter, or tap its peg or its key. Each letter moves the next limb of a ghost: left hand,
right hand, left foot, right foot, and on round into the next word. The pegs that you can take have
a ring, and those that lead to a word are lit. **Enter** climbs the word, **Backspace** deletes a
letter, and **Esc** clears them all. Drag or scroll a tall wall to look ahead.

End a word with a hand on the top row to win a star, and to learn the verse that the wall was
lettered around. There's another star for making par, and one for using no hints. A hint spells one
more letter of a way to the top. Undoing a word is free, but only starting over clears the hints.
The browser remembers your place and your best result on each wall.

## The rules that it keeps

The chest hangs at the middle of the four holds. A peg is *in reach* if no limb is on it, and moving
there would leave all four limbs within their lengths. So a limb can't stay where it is.

| Proved | Only tested |
|-|-|
| No two limbs share a peg, in any pose of the puppet or its ghost. | That the picture puts them on those pegs. |
| In no pose is a limb's measured stretch more than its length. | The measuring, and that a drawn limb keeps its length between poses. |
| A letter moves just one limb, and passes the turn on. | The order of the cycle. |
| The limb takes a peg in reach that bears the letter, and no such peg is higher. If there's such a peg, it finds one. | That among level pegs, it takes the one furthest to its own side. |
| The puppet climbs only by letters that the dictionary accepts, and ends exactly where its ghost was. A refused word or letter leaves the climb as it was. | Looking a word up. |
| Every word ends at the top, or in a pose from which another can be spelled. A word that wouldn't is refused. | That no good word is refused, and that the right pegs are lit. The search is compared with trying every word. |
| Every wall is climbed by its verse, within par. That holds because the verse is replayed and checked each time a wall is made. | That making a wall succeeds: for the seven nights, and each day from 2027 to 2036. |
| The plan that hints follow goes on from your words to the top. That too is checked on every call. | That a plan is found, and that the hint spells it. The search is limited, and says so if it gives up. |
| Recording a finish never lowers the stars of any wall. | Counting the stars, and saving them. |

A pose from which another word can begin isn't always one from which the top can be reached. That's
what Undo is for. Nothing about the views or the painting is proved, and no test listens to the sound.

## The code

In site/src:

- rules/ has the game, with its claims and no page. Begin at pose.stet, board.stet and climb.stet.
- game.stet has the state, and remarks.stet what the page says about it.
- scene/ moves the picture, paint/ draws it, and stage.stet is the canvas.
- panel/ has the controls.

The dialogs, toasts, tooltips, icons, gestures and look are Stet's. Two parts that might have fitted
were left. widgets/shortcuts is for commands, and nearly every key here is a letter being typed.
extra/undo keeps copies of a value, but a climb is already the list of its own moves.

rules/words.txt has about 40,000 words of three to eight letters. They're the lowercase American
words of Vim's English spelling list, with a few common spellings added. Abbreviations, slurs and
obscenities were weeded out by hand, so some may remain.
