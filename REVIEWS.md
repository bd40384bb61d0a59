# Reviews

## 2027-01-08, at 3c67177

I found one bug.

**Tried in the built page, in Chromium:** first, quicker and tied records; two tabs; two runs with the storage full; a damaged logbook, and one of 40,000 runs; double clicks at six window sizes; real keys across a pause; a drag that's let go outside the yards; going back from a practice while its replay plays; taking over at 19:59; a practice on a 375 by 667 phone; and the old hand on each mob.

**Tried in throwaway tests:** 750 rough runs with all five gates slammed, and 600 with the sorting gate swung at random. None panicked, and no sheep stuck at the sorting gate. Given the rough runs to finish, the old hand cleared all but one, where she stalled at the mouth of the race. The page never starts her on a scattered mob.

### Bug: a run goes on for 1.5 seconds after the last sheep is sorted, and they count against her

README.md says that a run ends when every animal is in the right pen. So its time and peak stress should be those of that instant, and the same sorting should get the same result whether or not she presses "Finish and count".

**The same run beats its own record.**
- Input: with an empty logbook, sort the house mob and let the run end by itself. Go back to the yards, make just the same moves, and press "Finish and count" as soon as it shows 9 of 9. In a page test, the first run is `driving.sort_by_the_warning(tab, 63)`, and the second is the same loop, stopped at "9 of 9".
- Right answer: the same time twice, and "That equals your record".
- It gave 1:04, and then 1:03 with "New record, 0:01 quicker than your 1:04." In Chromium, like moves gave 1:06, and then 1:04 with "New record, 0:02 quicker than your 1:06." The replay of that first run has all nine in their pens from 1:04.75.

**A run that sorted them all calmly is scored as rough.**
- Input: sort the house mob the same way, but at 0:54 stop edging forward and press the ground beside the ewes' hay, at (2400, 420) in the picture. Go on swinging the sorting gate. The spot and the second matter, since the stress has to be rising as the last sheep goes in.
- Right answer: "Calm and clean" in 1:06, since the page showed 9 of 9 at 1:06 with "Peak 58%".
- It ran on, and gave "Too rough" in 1:07, with "Stress peaked at 71% at 1:07." That ranks it below every calm run.

### For the owner to decide

- **May a rough run hold the record?** README.md asks this too. With a 100% stress run of 9 of 9 in 0:40 and a calm one of 8 of 9 in 1:30, the logbook puts the calm one first, but the briefing gives the rough one as the time to beat: "Your record: 0:40", with nothing to say that it was rough.
- **Should she be told when the logbook can't be read?** I gave one of two saved runs a peak stress of 101. The logbook showed as empty, without a word, and the next run was "Your first record for this mob." The old text is kept under `logbook.unread`, but the page can't get it back. It takes damage from outside the page.
- **Should a reload warn her?** It drops a run, its replay and any practice at once, as README.md says. That can be 20 minutes' work.
- **Is a jam that changes its cause one moment or two?** README.md says that a jam which comes back to the same pen within two seconds is the same moment. Press the house mob onto the shut race gate and then open it, and "Jam in the forcing pen" is listed at 0:10 for 3 s, and again at 0:12. A test expects that, so that each cause is explained, and it may be README.md that should change.
