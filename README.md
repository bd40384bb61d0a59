# Working the Sheep Yards

You're the new hand on a sheep station, and this page teaches you to sort lambs from ewes without frightening them. You move a flock through the pens and down the race, a narrow lane, and swing a gate as each sheep reaches its end. Afterward, a debrief replays each mistake, shows where you stood, and lets you try it again.

It's a web page with no server, written in Stet. Stet's pages are experimental, and this one has only been tried in Chromium.

## Your first mob

Run this with Node 22.15 or later, and open the address that it prints.

    stet run --watch

Press **Watch the old hand**. She sorts the house mob, and the debrief says "Calm and clean", with 9 of 9 in 0:29. Then press **Back to the yards**, and try it yourself.

1. Press 1 and 2, to open the yard gate and the race gate.
2. Hold the down arrow for two and a half seconds, which puts you behind the mob.
3. Tap the right arrow about every three seconds, so that your circle just touches them.
4. Press Space whenever the sheep on the sorting gate's button is shown on yellow. That means she's about to go the wrong way.

It takes a minute or two. If the stress climbs, step back. There are two bigger mobs to try next.

| To | Use |
|-|-|
| Walk, or climb a fence | A press or a drag on the ground, the arrow keys, or WASD |
| Open or shut a gate, from anywhere | Its button, its tag, or 1 to 4 |
| Swing the sorting gate | Its button, its tag, Space, or a right click |
| Pause | P, or leave the window |

## What is proved, and what is only tested

These promises are proved for every possible run:
- Sheep never pass through fences, and the pen counts always add up to the flock.
- Each animal is judged by the pen where it ends up.
- A calm, slow run always outranks a fast one that went over the stress limit.

The rules below give the exact terms of these proofs and the others. **Whatever they don't call proved is only tested.** That includes how the sheep behave, the boss's advice, the replay and the controls. It also includes what the page shows, that it keeps pace with a real clock, and that the debrief and the logbook get a run's last score.

Touch is tested by emulation, and the layout at some 75 window sizes, but neither on a real phone. The picture's colors and line widths aren't checked at all, and the sheep weren't measured against real ones.

## The rules

### The sheep

Sheep move off when your circle touches them, follow each other, and balk at a gate that's set shut, even while one of them holds it ajar. Stand behind a sheep's shoulder and she goes on, and ahead of it she turns back. Sheep who are pressed with nowhere to go jam until you step back. That takes a rail or a gateway in the way of her, or of the crowd in front of her, so no sheep jams in the open. A stray can be brought round again through her pen's return gate, and every mob can be sorted calmly.

A run moves in ticks, twenty to a second, and an instant is one tick. A sheep is a point for these proofs, so her wool may overlap a rail in the picture.

- **Proved:** In each tick, a sheep stays put or takes one straight step that touches no fence or gate, and she glides along that line. A gate never swings over her.
- **Proved:** No sheep leaves the yards, or gets into or out of a pen except by one of its own gateways, and none does while its gates are shut. The forcing pen and the race count as one pen here, as far as the race gate.
- **Proved:** No animal is lost, added or changed in kind. The five counts add up to the flock at work and in the replay, and the final count adds up to the ewes and to the lambs.
- **Only tested:** Each mob starts in the holding yard, and no sheep seems to glide through a swinging gate. Each count is the right one for its pen, including where the forcing pen meets the race.

### A run and its score

The stress is that of the most frightened sheep, as it's shown. A run is calm if it never shows more than 70%, so 70.4% is calm, and otherwise it's rough. You can finish a run at any time.

- **Proved:** A run is over at the first instant at which every animal is in the right pen, or at 20 minutes. No run goes further, whether it's yours, a practice or the old hand's, and another tick changes nothing. Its time is in whole seconds.
- **Proved:** Each animal counts once, by where she stands. A ewe in the ewe pen or a lamb in the lamb pen is right, one in the other's pen is a stray, and the rest are unsorted. Those two pens end just at their fences and gateways.
- **Proved:** A run is judged by the worst fright of any sheep in any pen, to the nearest percent. So if one ever reached 71%, the run is rough.
- **Only tested:** The debrief opens by itself when a run is over.

### The logbook

Your runs are kept in your browser, except for those that end with nothing in either pen, practices and the old hand's. Nothing else is kept, so a reload drops the run, its replay and any practice without warning.

The logbook ranks calm runs first, then by animals in the right pen, and then by time. So a calm run that sorts one sheep beats a rough one that sorts them all, and a stray ranks like an unsorted sheep.

If the saved logbook is damaged, every run that can still be read is shown, ranked and kept, even where the text round it isn't JSON. The page says "Some saved runs couldn't be read." until your next run is saved, and then sets the damaged text aside under `logbook.unread`. A JSON object with no `entries` and no readable run, such as `{}`, is taken for an empty logbook, and gets no notice.

If a sound logbook is damaged while the page is open, the runs that the page had from it stay. Those that can be read from the damaged text are shown, ranked and counted for the record as soon as the page learns of the change. They're kept when your next run is saved, even if it hadn't learned of it by then. A run that's in both is listed once, and where several runs are exactly alike, there are as many as in whichever has more of them. If the text then changes again, runs are only rescued from the newest.

If a run can't be saved, the page says so, keeps it until a reload, and saves it with your next. But if another tab changes the logbook in between, this one saves no more runs until it's reloaded, and leaves the other's text as it is. If that text is damaged, its runs are still shown, with the unsaved ones counted among those that the page had.

- **Proved:** A mob's ranking has all of its runs and no others, and never a rough one above a calm one. Entering a run adds it after those that were read, and changes none of them.
- **Proved:** Putting rescued runs with those that the page had loses none, doubles none and makes none up. Each comes as many times as in whichever has more of it.
- **Only tested:** Runs are read, picked out of damaged text and saved, once each and under their own mob, and the page puts the right two lists together. So it's only tested that saving a run never loses a saved run that can be read, whenever the damage came. The proofs here and for the record go by whatever runs the logbook holds.

### The record

A mob's record is the time of the quickest calm run in its logbook that put every animal in the right pen. With no such run, it has none. The briefing says "Your record: 1:04" or "No record yet".

When such a run is entered, its debrief sets it against the record as it stood just before, counting other tabs' runs. That line stays the same after a practice, or a later run in another tab. No other debrief has one.

| The run | The line |
|-|-|
| There was no record | Your first record for this mob. |
| Quicker | New record, 0:16 quicker than your 1:20. |
| The same time | That equals your record of 1:04. |
| Slower | 0:14 off your record of 0:50. |

- **Proved:** The record is always that time, and a run is compared with it correctly. Entering a run reports a record just when that mob's record changes, and the record is then that run's time. No other mob's changes, and a rough run changes and reports nothing.
- **Only tested:** The debrief gets that answer, and shows the right line.

### The debrief

It lists these moments in time order, and says "No mistakes to replay." only when there are none. Each has a mark on the stress chart, and a replay that stops on it and picks out the sheep. A mistake that comes back within two seconds of when it last showed is part of the same moment.

| Moment | It comes back if | What it says |
|-|-|-|
| A jam or a turnback | It's in the same pen, or of the same sheep. A jam that changes its cause is a new one. | It shows the gate, queue, fence or shoulder that's to blame. A mob that's held up at a gateway isn't told that it's on a fence. A flinch is a turnback, even if she gives no ground. |
| A lamb in the ewe pen, or a ewe in the lamb pen | The same sheep goes back in. Two sheep never share one. | It gives the time and the gate at which she first came in, and is marked "Put right" if she ends in her own pen. |
| Over the limit | The stress is above 70% again, whichever sheep's it is. | It gives the hand's distance from the most frightened sheep, and whether she was jammed, turning back or simply crowded. Balking counts as crowded. |

- **Proved:** Whenever a run or a practice stops, it has an "Over the limit" moment if it's rough, and a wrong-pen moment for each stray. This relies on a check, made as each run starts, that it's at 0:00, calm, and has no stray.
- **Only tested:** There's a moment for each time that a mistake happened and no others, and all that's said of it is true.

### Practice

"Try it again" takes over five seconds before the chosen moment began, or at the start if it came sooner. "Take over from here" does so wherever the replay is, or at the earlier tick if it's between two, but not at the last instant of a run that ended by itself. Both work on the old hand's runs, and on a practice. The clock waits until you start it, walk or work a gate, and the 20 minutes count from the original start.

A practice's debrief covers everything from 0:00, and nothing that the earlier run did after you took over. The chart marks where this practice took over, and a moment that began while the old hand had the controls names her. The practice is set beside the original, which is always the run that was started fresh. "Back to the original run" drops the practice, and "Back to the yards" drops both.

- **Proved:** A practice, or a practice of one, starts with every sheep, mood, gate and figure just as it was at that tick, including the clock and the peak stress. Only the hand differs, by standing still. The same moves then give just what happened before.
- **Proved:** Taking over always starts a practice, which is never entered in the logbook, and never changes the original.
- **Only tested:** The page takes over at the right tick, and does the rest as it's described above. Taking over a 20-minute hill run takes under a second, though that wasn't timed on a phone.

### The screen and the controls

Each pen's count is on its sign, and the forcing pen and the race have boards that point into them. Nothing is drawn over a count, and a moment's shade and caption never hide a pen's name.

The page fits any window of at least 568 by 320, or 320 by 568 upright, and never scrolls sideways there. Whenever the clock starts, all of the yards, the stress meter and the sorting gate's button show together. Picking a moment leaves all of the yards in sight.

On a touch screen, one finger can walk while another taps any button that shows at work. A walking key that's held as a pause ends takes effect at once.

## Working on the code

    stet test     # takes some minutes. Add --scripts to time a 20-minute run, with Python and Chromium
    stet prove

| In site/src | What it has |
|-|-|
| rules/ | The proved rules for fences, gates, scores and records |
| sim/ | The sheep and the `Run`. An `Attempt` is a run with its past, a `Film` has its frames, and a `Moment` is a mistake in them. Their claims carry the rules through a run |
| logbook/ | The saved runs, with their claims, and the reading of saved text |
| state/ | The page's vars, its clock and its storage |
| scene/, panels/, words/ | The picture, the rest of the page, and the wording that they share |
| app.css | The list of layouts |
| *.tests | Tests of the whole page, by subject, with their helpers in driving.tests. A module's own tests are beside it |

Spec functions and slow models, such as `may_hold_record` and `costly_moments`, repeat a rule on purpose. Keep them apart from the code that they check.

The page uses Stet's look, icons, shortcuts and extra/data_table. These parts might have fitted, and were left:
- extra/zoomable pans by the drags and arrow keys that walk the hand.
- widgets/tabs takes the arrow keys too, so a mob is chosen with the look's segmented buttons.
- widgets/dialog, toasts and tooltips would cover the yards. The briefing, the advice and the debrief sit beside them.
- widgets/shortcuts only hears presses, so the walking keys, which are held, are handled by hand.
