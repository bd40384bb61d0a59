# Working the Sheep Yards

You're the new hand on a sheep station. Move a flock through the pens and down the race, a narrow lane, and swing a gate to sort the lambs from the ewes without frightening them. Afterward, a debrief replays each mistake, shows where you were standing, and lets you try it again.

It's a web page with no server, written in Stet. Stet's pages are experimental, and this one has only been tried in Chromium.

    stet run --watch    # serves the page, and needs Node 22.15 or later
    stet test           # add --scripts to time a 20-minute run, with Python and Chromium
    stet prove

## How to play

Pick one of three mobs, and start work or watch the old hand do it first.

| To | Use |
|-|-|
| Walk | A press or a drag on the ground, the arrow keys, or WASD. You can climb fences |
| Open or shut a gate, from anywhere | Its button, its tag, or 1 to 4 |
| Swing the sorting gate | Its button, its tag, Space, or a right click |
| Pause | P. Leaving the window pauses too. A walking key that's held as the pause ends takes effect at once |

Sheep move off when your circle touches them, follow each other, and balk at a shut gate. Stand behind a sheep's shoulder and she goes on, and ahead of it she turns back. Press sheep who have nowhere to go and they jam, until you step back. That takes a rail or a gateway in the way of her, or of the crowd in front of her, so no sheep jams in the open. Sheep treat a gate that's set shut as shut, even while one of them holds it ajar. A stray can be brought round again through her pen's return gate.

A run ends when every animal is in the right pen, when you finish it, or after 20 minutes. The stress is that of the most frightened animal, and a run is calm if it never shows more than 70%. The logbook, which is kept in your browser, ranks calm runs first, then by animals in the right pen, and then by time. So a calm run that sorts one sheep beats a rough one that sorts them all. A run that ends with nothing in either pen isn't entered, and nor is the old hand's.

- Stress is judged as it's shown, to the nearest percent, so 70.4% is calm.
- A stray and an unsorted sheep rank alike, since only the number in the right pen is ranked.
- A reload drops the run, its replay and any practice. Only the logbook is kept.

Each pen's count is on its sign. The forcing pen and the race have boards that point into them, and nothing is drawn over a count. While a moment is picked out, neither its shade nor its caption hides a pen's name.

## The record

**A question for the owner: may a rough run hold the record at all?** The ticket asks for her best time, and SPEC.md says that a calm, slow run always outranks a fast one that went over the limit. SPEC.md wins just where the two clash, so a rough run holds the record only until a calm one sorts the whole mob.

A mob's record is the time of the quickest calm run in its logbook that put every animal in the right pen, or if there's none, of the quickest rough one that did. Times are in whole seconds, as they're shown. The briefing has it, as "Your record: 1:04" or "No record yet".

When such a run is entered, its debrief sets it against the record as it stood just before, counting other tabs' runs. That line stays the same after a practice, or a later run in another tab. No other debrief has one.

| The run | The line |
|-|-|
| There was no record | Your first record for this mob. |
| Quicker | New record, 0:16 quicker than your 1:20. |
| The same time | That equals your record of 1:04. |
| Slower | 0:14 off your record of 0:50. |
| Slower but calm, where the record was rough | New record, since a calm run beats your rough 0:50. |
| Quicker but rough, where the record is calm | None, since it isn't in the running |

## The debrief

It lists these moments in time order, and says "No mistakes to replay." only when there are none. Each has a mark on the stress chart, and a replay that stops on it and picks out the sheep.
- **A jam or a turnback.** One that comes back to the same pen or sheep within two seconds is the same moment.
- **Lamb in the ewe pen, or ewe in the lamb pen,** each time that a sheep enters the other kind's pen. These are never merged, so one who steps out and in again has two. Each names the gate that she came by, and is marked "Put right" if she ends in her own pen.
- **Over the limit,** each time that the stress goes above 70%, unless it was above in the previous two seconds. It picks out the most frightened sheep, gives the hand's distance from her, and says whether she was jammed, turning back or simply crowded. One who was only balking counts as crowded.

## Practice

"Try it again" takes over five seconds before the chosen moment began, or at the start if it came sooner. "Take over from here" does so wherever the replay is, except at the last instant of a run that ended by itself. Both work on the old hand's runs, and on a practice.
- Everything is as it was at that instant: the sheep, the gates, the hand, the clock and the peak stress so far. An instant is a tick, a twentieth of a second, so a replay that's between two is taken over at the earlier one.
- The hand is standing still, and the clock waits until you start it, walk or work a gate. A practice ends as any run does, and its 20 minutes count from the original start.
- Its debrief covers everything from 0:00, and nothing that the earlier run did after you took over. The chart marks where this practice took over. A moment that began while the old hand had the controls names her.
- That debrief sets the practice beside the original, which is always the run that was started fresh.
- "Back to the original run" drops the practice, and "Back to the yards" drops both.

## The rules that it keeps

The rules are proved in site/src/rules, and carried through a run and its frames by the claims in sim/run.stet and sim/frame.stet. Those for the debrief and for practice are in sim/film.stet and sim/attempt.stet, and those for the record in rules/record.stet and state/logbook.stet. No proof says what the page draws, so tests read that back.

**Sheep never pass through fences.** An animal is a point for this rule, so wool may overlap a rail in the picture.
- Proved: a step is taken just when it's clear of every fence and gate, and a clear step has no point in common with any of them. In each tick, an animal stays put or takes one such step. A gate never swings over an animal.
- Proved: the fences have no gaps. No step leaves the yards, or gets into or out of a pen except by one of its own gateways, and none does while its gates are shut. The forcing pen and the race have no gate between them, so for this they're one pen, as far as the race gate.
- Proved: a frame has each sheep where the rules put her, and one that's mixed from two frames has her on the line between her two places, to a millionth of a meter.
- Checked on every call: that a mix is from 0 to 1, and of two frames that have as many sheep.
- Only tested: that each mob starts inside the holding yard, that the page mixes one tick with the next, and that it draws every fence, gate and sheep where the rules have them.
- Only tested: that no sheep is drawn through a swinging gate between two ticks, where the two are drawn moving together and the rules move one and then the other.
- Not checked: the picture's colors and the widths of its lines.

**The pen counts always add up to the flock.**
- Proved: no tick loses an animal, adds one or changes its kind. A tick's frame counts the animals in each pen, and in every frame the five counts add up to its sheep. Between two ticks, they're those of the later one. The final count adds up to the ewes, and to the lambs.
- Only tested: where the forcing pen ends and the race begins, and that the page shows each count against the right pen.

**Each animal is judged by the pen where it ends up.**
- Proved: a run's score goes by where its animals stand now. A ewe in the ewe pen or a lamb in the lamb pen is right, one in the other's pen is wrong, and the rest are unsorted. Each is counted once, and those two pens' borders lie on their fences and gateways.
- Only tested: when a run ends, and that the debrief and the logbook are given its last score.

**A calm, slow run always outranks a fast one that exceeded the stress limit.**
- Proved: after each tick, the stress is the worst fright of any sheep in any pen, to the nearest percent. A run's score has the highest that it has been, so a run in which any sheep reached 71% isn't calm.
- Proved: a job's standings have just the runs that were entered for it, and never one that went over the limit above one that didn't.
- Proved: a rough run never holds the record if a calm one has sorted the whole mob.
- Only tested: that a run is entered once, under its own job, and that the logbook shows that order.

**Every rough run, and every sheep that ends in the wrong pen, has a moment in the debrief.**
- Proved: at every tick of any run or practice, if the score isn't calm its film has an "Over the limit" moment, and each sheep who counts as wrong has a wrong-pen moment that picks her out.
- Checked on every call: that a fresh run starts at 0:00, calm, and with no stray.
- Only tested: that there's a moment for each time and no others, their order, their gates and words, which sheep "Over the limit" picks out, "Put right", and that the page lists them all.

**From the instant that she takes over, the same moves give just what happened before.**
- Proved: a practice starts from the very run that there was at that tick, with every sheep, mood, gate and figure, and differs only in that the hand is standing. That holds for a practice of a practice too. A tick goes by nothing but the run, how the gates are set and where the hand is told to walk.
- Only tested: that the page takes over at the right tick and waits, that a practice's replay and moments have all that came before and nothing after, and who's named in each.
- Only tested: that taking over a 20-minute hill run takes under a second. Late in a rough one, it took about 0.15 s on the machine that built it. It wasn't timed on a phone.

**A practice is never entered in the logbook, and changes nothing of the original run.**
- Proved: taking over always gives a practice, which holds the original unchanged through every move, tick and further practice. The function that writes the logbook is only ever given a run that she started fresh.
- Only tested: that going back shows that original, and that the comparison has its figures.

**A mob's record is always the time of a run in its logbook that put every animal in the right pen.**
- Proved: it's the time of such a run of that mob, and there's a record whenever there's such a run. No calm one is quicker than a calm holder, and no rough one than a rough holder.
- Only tested: that the briefing shows the chosen mob's record, and that it isn't shown at work.

**The debrief says that she has set a record just when the briefing's record changes.**
- Proved: entering a run reports a record just when that mob's record changes, and it's then that run's time. No other mob's record changes. A run that's in the running is always set against the record from before it, and rightly as quicker, equal or slower.
- Only tested: the line's words and the gap that it gives, that it's kept through a practice, and that no other debrief has one.

How the sheep behave, what frightens them, the boss's advice, the replay and the controls are only tested. That includes finishing every job calmly with all of it sorted. So is the rest of the debrief: that it misses no jam or turnback, that the gate, queue, fence or shoulder that it blames is really there, and that a mob held up at a gateway isn't told that it's on a fence. The sheep are a game's model, and weren't measured against real ones.

## The code

In site/src, rules/ has the proved rules, sim/ the sheep, the run and its film, state/ the page's vars, scene/ the picture, and panels/ the rest of the page.

It uses Stet's look, icons, shortcuts and extra/data_table. These parts might have fitted, and were left:
- extra/zoomable pans by the drags and arrow keys that walk the hand.
- widgets/tabs takes the arrow keys too, so a mob is chosen with the look's segmented buttons.
- widgets/dialog, toasts and tooltips would cover the yards. The briefing, the advice and the debrief sit beside them.
- widgets/shortcuts only hears presses, so the walking keys, which are held, are handled by hand.
