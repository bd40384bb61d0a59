# Working the Sheep Yards

You're the new hand on a sheep station. Move a flock through the pens and down the race, a narrow lane, and swing a gate to sort the lambs from the ewes without frightening them. Afterward, a debrief replays each mistake, shows where you were standing, and lets you try it again.

It's a web page with no server, written in Stet. Stet's pages are experimental, and this one has only been tried in Chromium.

    stet run --watch    # serves the page, and needs Node 22.15 or later
    stet test           # add --scripts to time a 20-minute run, with Python and Chromium
    stet prove

## How to play

Pick one of three mobs, and start work or watch the old hand do it first.

| To | Use |
|-|-|
| Walk | A press or a drag on the ground, the arrow keys, or WASD. You can climb fences |
| Open or shut a gate, from anywhere | Its button, its tag, or 1 to 4 |
| Swing the sorting gate | Its button, its tag, Space, or a right click |
| Pause | P. Leaving the window pauses too. A walking key that's held as the pause ends takes effect at once |

On a touch screen, one finger can walk while another taps any button that shows at work.

Sheep move off when your circle touches them, follow each other, and balk at a shut gate. Stand behind a sheep's shoulder and she goes on, and ahead of it she turns back. Press sheep who have nowhere to go and they jam, until you step back. That takes a rail or a gateway in the way of her, or of the crowd in front of her, so no sheep jams in the open. Sheep treat a gate that's set shut as shut, even while one of them holds it ajar. A stray can be brought round again through her pen's return gate.

A run ends at the first instant at which every animal is in the right pen, when you finish it, or after 20 minutes. The stress is that of the most frightened animal, and a run is calm if it never shows more than 70%. The logbook, which is kept in your browser, ranks calm runs first, then by animals in the right pen, and then by time. So a calm run that sorts one sheep beats a rough one that sorts them all. A run that ends with nothing in either pen isn't entered, and nor is the old hand's.

- Stress is judged as it's shown, to the nearest percent, so 70.4% is calm.
- A stray and an unsorted sheep rank alike, since only the number in the right pen is ranked.
- A reload drops the run, its replay and any practice, and gives no warning. Only the logbook is kept.
- If the saved logbook is damaged, every run that can still be read is shown, ranked and kept, even where the text round it isn't JSON. The logbook says "Some saved runs couldn't be read." until your next run is saved, and the damaged text is then set aside under `logbook.unread`.

Each pen's count is on its sign. The forcing pen and the race have boards that point into them, and nothing is drawn over a count. While a moment is picked out, neither its shade nor its caption hides a pen's name.

The page fits any window of at least 568 by 320, or 320 by 568 upright, and never scrolls sideways there. Whenever the clock starts, all of the yards, the stress meter and the sorting gate's button show together. Picking a moment leaves all of the yards in sight.

## The record

Only a calm run can hold the record. A mob's record is the time of the quickest calm run in its logbook that put every animal in the right pen, so a mob whose only complete runs are rough has none. Times are in whole seconds, as they're shown. The briefing has it, as "Your record: 1:04" or "No record yet".

When such a run is entered, its debrief sets it against the record as it stood just before, counting other tabs' runs. That line stays the same after a practice, or a later run in another tab. No other debrief has one, so a rough run's has no line about the record.

| The run | The line |
|-|-|
| There was no record | Your first record for this mob. |
| Quicker | New record, 0:16 quicker than your 1:20. |
| The same time | That equals your record of 1:04. |
| Slower | 0:14 off your record of 0:50. |

## The debrief

It lists these moments in time order, and says "No mistakes to replay." only when there are none. Each has a mark on the stress chart, and a replay that stops on it and picks out the sheep.
- **A jam or a turnback.** One that comes back to the same pen or sheep within two seconds is the same moment, but a jam that changes its cause is a new one. A flinch counts as a turnback, even if she gives no ground.
- **Lamb in the ewe pen, or ewe in the lamb pen,** each time that a sheep enters the other kind's pen. If she goes back in within two seconds of last being in it, that's the same moment, with its first time and gate. Two sheep never share one. Each names the gate that she came by, and is marked "Put right" if she ends in her own pen.
- **Over the limit,** each time that the stress goes above 70%, unless it was above in the previous two seconds. It picks out the most frightened sheep, gives the hand's distance from her, and says whether she was jammed, turning back or simply crowded. One who was only balking counts as crowded.

## Practice

"Try it again" takes over five seconds before the chosen moment began, or at the start if it came sooner. "Take over from here" does so wherever the replay is, except at the last instant of a run that ended by itself. Both work on the old hand's runs, and on a practice.
- Everything is as it was at that instant: the sheep, the gates, the hand, the clock and the peak stress so far. An instant is a tick, a twentieth of a second, so a replay that's between two is taken over at the earlier one.
- The hand is standing still, and the clock waits until you start it, walk or work a gate. A practice ends as any run does, and its 20 minutes count from the original start.
- Its debrief covers everything from 0:00, and nothing that the earlier run did after you took over. The chart marks where this practice took over. A moment that began while the old hand had the controls names her.
- That debrief sets the practice beside the original, which is always the run that was started fresh.
- "Back to the original run" drops the practice, and "Back to the yards" drops both.

## The rules that it keeps

Each rule says which part of it is proved, for every possible run, and which is only tested. These are only tested, for all of them:
- **What the page shows.** The proofs stop at the positions, counts and results that it's given, and tests read back what it draws. The picture's colors and the widths of its lines aren't checked at all.
- **Timing a run.** No proof says that the ticks keep pace with a real clock, or that the debrief and the logbook get a run's last score.
- **Keeping the logbook.** The proofs of the ranking and the record go by whatever runs the logbook holds. None says that a run is saved, once and under its own mob.

A run moves in ticks, twenty to a second, and the picture glides from one tick to the next.

**Sheep never pass through fences.** A sheep is a point for this rule, so wool may overlap a rail in the picture.
- Proved: in each tick, a sheep stays put or takes one straight step that touches no fence or gate. A gate never swings over her.
- Proved: the fences have no gaps. No sheep leaves the yards, or gets into or out of a pen except by one of its own gateways, and none does while its gates are shut. The forcing pen and the race count as one pen here, as far as the race gate.
- Proved: a sheep who glides from one place to the next stays on the straight line between them.
- Only tested: that each mob starts inside the holding yard, and that no sheep seems to glide through a gate while it swings.

**The pen counts always add up to the flock.**
- Proved: no animal is ever lost, added or changed in kind. The five counts add up to the flock at every instant, at work and in the replay. The final count adds up to the ewes, and to the lambs.
- Only tested: that each count is the right one for its pen, and where the forcing pen ends and the race begins.

**Each animal is judged by the pen where it ends up.**
- Proved: the score goes by where the animals stand, and counts each once. A ewe in the ewe pen or a lamb in the lamb pen is right, one in the other's pen is wrong, and the rest are unsorted. Those two pens end just at their fences and gateways.

**A calm, slow run always outranks a fast one that exceeded the stress limit.**
- Proved: the stress is the worst fright of any sheep in any pen, to the nearest percent, and a run is judged by the highest that it has been. So if any sheep reached 71%, the run is rough.
- Proved: a mob's ranking has all of its runs in the logbook and no others, and never a rough one above a calm one.
- Proved: a rough run never holds the record, and entering one changes no record and reports nothing about it.

**Nothing that happens after every animal is in the right pen changes a run's result.**
- Proved: a run is over just when every animal is in the right pen, or at 20 minutes, and its time is its ticks in whole seconds. No run goes past the first such instant, whether it's hers, a practice or the old hand's, and a further tick changes nothing.
- Only tested: that the page then shows the debrief by itself.

**Every rough run, and every sheep that ends in the wrong pen, has a moment in the debrief.**
- Proved: whenever a run or a practice stops, it has an "Over the limit" moment if it's rough, and a wrong-pen moment for each sheep who's then in the wrong pen.
- Checked each time a run starts: that it's at 0:00, calm, and has no stray.
- Only tested: that there's a moment for each time it happened and no others, that a sheep who dithers gets just one, their order, their gates and words, which sheep "Over the limit" picks out, and "Put right".

**From the instant that she takes over, the same moves give just what happened before.**
- Proved: a practice starts with every sheep, mood, gate and figure just as it was at that tick, except that the hand is standing. That holds for a practice of a practice too. What happens next depends only on how she sets the gates and where she walks.
- Only tested: that the page takes over at the right tick and waits, that a practice's replay and moments have all that came before and nothing after, and who's named in each.
- Only tested: that taking over a 20-minute hill run takes under a second. Late in a rough one, it took about 0.15 s on the machine that built it. It wasn't timed on a phone.

**A practice is never entered in the logbook, and changes nothing of the original run.**
- Proved: taking over always starts a practice, and no practice is entered. The original stays unchanged through every move and every further practice.
- Only tested: that going back shows that original, and that the comparison has its figures.

**Saving a run never loses a saved run that can be read.**
- Proved: entering a run adds it after the runs that were read, and changes none of them.
- Only tested: reading and saving them, picking them out of damaged text, and the notice.

**A mob's record is always the time of its quickest calm run in the logbook that put every animal in the right pen.**
- Proved: it's the time of a calm, complete run of that mob, and there's a record whenever there's such a run. No such run is quicker.

**The debrief says that she has set a record just when the briefing's record changes.**
- Proved: entering a run reports a record just when that mob's record changes, and the record is then that run's time. No other mob's record changes.
- Only tested: that the debrief gets the right line from the table above, with the right times, and keeps it through a practice, and that no other debrief has one. Comparing a run with the record is proved, but passing that answer on isn't.

How the sheep behave, what frightens them, the boss's advice, the replay and the controls are only tested. That includes finishing every job calmly with all of it sorted. So is the rest of the debrief: that it misses no jam or turnback, that the gate, queue, fence or shoulder that it blames is really there, and that a mob held up at a gateway isn't told that it's on a fence. Two fingers are tested with emulated touch, and the layout at some 75 window sizes, but neither on a real phone. The sheep are a game's model, and weren't measured against real ones.

## The code

In site/src, rules/ has the proved rules, sim/ the sheep, the run and its film, state/ the page's vars, scene/ the picture, and panels/ the rest of the page. The claims in sim/run.stet and sim/frame.stet carry the rules through a run. Those for the debrief, for practice and for a run's end are in sim/film.stet and sim/attempt.stet, and those for the record in rules/record.stet and state/logbook.stet.

It uses Stet's look, icons, shortcuts and extra/data_table. These parts might have fitted, and were left:
- extra/zoomable pans by the drags and arrow keys that walk the hand.
- widgets/tabs takes the arrow keys too, so a mob is chosen with the look's segmented buttons.
- widgets/dialog, toasts and tooltips would cover the yards. The briefing, the advice and the debrief sit beside them.
- widgets/shortcuts only hears presses, so the walking keys, which are held, are handled by hand.
