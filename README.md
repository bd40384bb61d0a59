# Working the Sheep Yards

You're the new hand on a sheep station. Move a flock through the pens and down the race, a narrow lane, and swing a gate to sort the lambs from the ewes without frightening them. Afterward, a debrief replays each jam and turnback, and shows where you were standing.

It's a web page with no server, written in Stet. Stet's pages are experimental, and this one has only been tried in Chromium.

    stet run --watch    # serves the page, and needs Node 22.15 or later
    stet test
    stet prove

## How to play

Pick one of three mobs, and start work or watch the old hand do it first.

| To | Use |
|-|-|
| Walk | A press or a drag on the ground, the arrow keys, or WASD. You can climb fences |
| Open or shut a gate, from anywhere | Its button, its tag, or 1 to 4 |
| Swing the sorting gate | Its button, its tag, Space, or a right click |
| Pause | P. Leaving the window pauses too |

Sheep move off when your circle touches them, follow each other, and balk at a shut gate. Stand behind a sheep's shoulder and she goes on, and ahead of it she turns back. Press sheep who have nowhere to go and they jam, until you step back. A stray can be brought round again through her pen's return gate.

A run ends when every animal is in the right pen, when you finish it, or after 20 minutes. The stress is that of the most frightened animal, and a run is calm if it never passes 70%. The logbook, which is kept in your browser, ranks calm runs first, then by animals in the right pen, and then by time. So a calm run that sorts one sheep beats a rough one that sorts them all. A run that ends with nothing in either pen isn't entered, and nor is the old hand's.

## The rules that it keeps

The proofs are in site/src/rules.

**Sheep never pass through fences.** An animal is a point for this rule, so wool may overlap a rail in the picture.
- Proved: a step is taken just when it's clear of every fence and gate, and a clear step has no point in common with any of them. A gate never swings over an animal. No other code can move either.
- Only tested: that the fences have no gaps, so sheep change pens only by an open gate, and that the picture follows those positions.

**The pen counts always add up to the flock.**
- Proved: the five counts add up to the number of animals, wherever they stand, and no step or swing loses or adds one.
- Only tested: that the pens' borders lie on the fences, and that the page shows those counts.

**Each animal is judged by the pen where it ends up.**
- Proved: a ewe in the ewe pen or a lamb in the lamb pen is right, one in the other's pen is wrong, and the rest are unsorted. A score counts each animal once.
- Only tested: that a run is scored from its last positions.

**A calm, slow run always outranks a fast one that exceeded the stress limit.**
- Proved: ranking loses no run, and never puts one that went over the limit above one that didn't. The peak is at least every fright that's been recorded, and never falls.
- Only tested: that the frights are recorded, that a score is given the peak, and that the logbook shows that order.

How the sheep behave, the boss's advice, finding jams and turnbacks, the replay and the controls are only tested. That includes finishing every job calmly with all of it sorted. The sheep are a game's model, and weren't measured against real ones.

## The code

In site/src, rules/ has the proved rules, sim/ the sheep and the run, state/ the page's vars, scene/ the picture, and panels/ the rest of the page.

It uses Stet's look, icons, shortcuts and extra/data_table. These parts might have fitted, and were left:
- extra/zoomable pans by the drags and arrow keys that walk the hand.
- widgets/tabs takes the arrow keys too, so a mob is chosen with the look's segmented buttons.
- widgets/dialog, toasts and tooltips would cover the yards. The briefing, the advice and the debrief sit beside them.
- widgets/shortcuts only hears presses, so the walking keys, which are held, are handled by hand.
