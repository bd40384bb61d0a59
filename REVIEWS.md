# Reviews

The bugs in the two reviews of 2027-01-08 have been mended, and README.md gives the owner's answers to their questions as rules.

## 2027-01-08, at 3c67177

I found one bug.

**Tried in the built page, in Chromium:** first, quicker and tied records; two tabs; two runs with the storage full; a damaged logbook, and one of 40,000 runs; double clicks at six window sizes; real keys across a pause; a drag that's let go outside the yards; going back from a practice while its replay plays; taking over at 19:59; a practice on a 375 by 667 phone; and the old hand on each mob.

**Tried in throwaway tests:** 750 rough runs with all five gates slammed, and 600 with the sorting gate swung at random. None panicked, and no sheep stuck at the sorting gate. Given the rough runs to finish, the old hand cleared all but one, where she stalled at the mouth of the race. The page never starts her on a scattered mob.

### Bug: a run goes on for 1.5 seconds after the last sheep is sorted, and they count against her

README.md says that a run ends when every animal is in the right pen. So its time and peak stress should be those of that instant, and the same sorting should get the same result whether or not she presses "Finish and count".

**The same run beats its own record.**
- Input: with an empty logbook, sort the house mob and let the run end by itself. Go back to the yards, make just the same moves, and press "Finish and count" as soon as it shows 9 of 9. In a page test, the first run is `driving.sort_by_the_warning(tab, 63)`, and the second is the same loop, stopped at "9 of 9".
- Right answer: the same time twice, and "That equals your record".
- It gave 1:04, and then 1:03 with "New record, 0:01 quicker than your 1:04." In Chromium, like moves gave 1:06, and then 1:04 with "New record, 0:02 quicker than your 1:06." The replay of that first run has all nine in their pens from 1:04.75.

**A run that sorted them all calmly is scored as rough.**
- Input: sort the house mob the same way, but at 0:54 stop edging forward and press the ground beside the ewes' hay, at (2400, 420) in the picture. Go on swinging the sorting gate. The spot and the second matter, since the stress has to be rising as the last sheep goes in.
- Right answer: "Calm and clean" in 1:06, since the page showed 9 of 9 at 1:06 with "Peak 58%".
- It ran on, and gave "Too rough" in 1:07, with "Stress peaked at 71% at 1:07." That ranks it below every calm run.

### For the owner to decide

- **May a rough run hold the record?** README.md asks this too. With a 100% stress run of 9 of 9 in 0:40 and a calm one of 8 of 9 in 1:30, the logbook puts the calm one first, but the briefing gives the rough one as the time to beat: "Your record: 0:40", with nothing to say that it was rough.
- **Should she be told when the logbook can't be read?** I gave one of two saved runs a peak stress of 101. The logbook showed as empty, without a word, and the next run was "Your first record for this mob." The old text is kept under `logbook.unread`, but the page can't get it back. It takes damage from outside the page.
- **Should a reload warn her?** It drops a run, its replay and any practice at once, as README.md says. That can be 20 minutes' work.
- **Is a jam that changes its cause one moment or two?** README.md says that a jam which comes back to the same pen within two seconds is the same moment. Press the house mob onto the shut race gate and then open it, and "Jam in the forcing pen" is listed at 0:10 for 3 s, and again at 0:12. A test expects that, so that each cause is explained, and it may be README.md that should change.

## 2027-01-08, second review, at a26f952

I found three bugs, all in using the page by touch or on a small screen. The code hasn't changed since the review above, so its bug is still open.

**Tried in the built page, in Chromium, with touch emulated and no real phone:** two fingers at once; working and replaying at 22 window sizes, and the briefing on phones held sideways; Space and P after pressing a button; the number pad and Caps Lock; and opening the page with storage blocked.

**The proved rules, tried there too:** 18 rough runs of 50 seconds, read back from the picture at every tick. No sheep crossed a fence or gate, and the counts added up. A practice with the same moves, and a practice of that one, gave the same moments, and the second gave the same replay. A different practice left the original and the logbook as they were.

**Tried in throwaway tests:** 240 runs that were pressed hard while the sorting gate was swung as soon as its button would warn, and none had a stray; 360 with the gate swung up to 1.65 seconds late; the moments of 450 rough runs; and 1,080 runs in which she walks off to stand beyond the sorting gate.

### Bug: while one finger is on the yards, the gate buttons and Pause do nothing

- Input: on a 390 by 800 touch screen, keep one finger on the ground to walk, and tap the big "Sorting gate" button with another.
- Right answer: "To the lamb pen". README.md says that a drag walks her and that the button swings the gate, and the job is to drive and sort at once.
- It stayed at "To the ewe pen" after each of three taps, with the clock running, so a lamb at the gate would have gone wrong. "Race gate" and "Pause" are ignored in the same way. The same tap works once the first finger is lifted.
- The gate's tag in the picture does take a second finger, and that's what the two-finger test presses. But it's about 20 pixels across there, and only the button shows who's next. I sent the touches with DevTools' `Input.dispatchTouchEvent`.

### Bug: in a short window under 1,024 pixels wide, the stress meter and the replay are out of sight

That's a small tablet on its side, or a small or zoomed laptop window. I saw both at 1000 by 600, 960 by 540, 1023 by 640 and 700 by 600. At 1024 by 690, everything fits.

**She works without the meter.**
- Input: at 1000 by 600, press "Start work".
- Right answer: the yards and the stress meter together, as on a phone, since she's told to step back before it passes 70%.
- The page scrolls to the top, and the yards fill the window. The meter is 155 pixels below the bottom edge, and the boss's advice is lower still. The gate buttons, with the warning of who's next, are off the screen too. No scrolling shows all of the yards with the meter.

**A moment is replayed where she can't see it.**
- Input: in that window, press the house mob onto the shut race gate, as `driving.charge_the_flock` does. Press "Finish and count", and pick "Jam in the forcing pen".
- Right answer: she sees the replay, and where she stood, as SPEC.md asks.
- It plays and stops above the top of the window. The ringed sheep was 163 pixels out of sight.

### Bug: on a phone held sideways, "Hill mob" is mostly off the screen

- Input: open the page at 844 by 390, and scroll to the briefing. It's the same at the six other sizes that I tried, from 568 by 320 to 915 by 412.
- Right answer: all three mobs to pick from, inside the briefing.
- The third button reads "Hil", outside the panel, with 45 of its 70 pixels past the edge. The count of lambs is cut to "4 la". She has to pan sideways to read them.

### For the owner to decide

- **Should a sheep who dithers at the sorting gate get a moment each time?** README.md says that these are never merged, but one lamb can bury the rest of the debrief. Watch the old hand on Weaning day, take over at 0:10, press the ground at (2200, 600) in the picture, and finish at 0:30. The lamb wavers on the line, within about 60 cm, and "Lamb in the ewe pen" is 47 of the 51 moments, up to five in a second. It's rare: of the 1,080 runs, only this one gave a sheep more than two.
- **Should a flinch count as a turnback?** In 300 rough runs, 22 of 893 turnbacks were of a sheep who neither gave 2 cm of ground nor turned by 60 degrees, then or in the next 1.5 seconds. The hand was rushing about, and the debrief's words for any turnback are "so she turned back".
