# Notes

## Rules that must always hold
1. The shape and the tensions that I'm shown are steady: the forces balance at every joint, and every rope reaches both of its ends.
2. My streamers keep their order from port to starboard.
3. No shape is approved, as given or after adjusting, in which one line crosses another, near a shared end or anywhere else. Beside a shared end, an overlap of less than 5 cm may pass as that end.
4. Every length that I'm told to pay out is a whole number of marks, no less than its drum's `least_m` and no more than its capacity.
5. No speed is approved at which a rope exceeds its working load or goes slack. A rope is slack if its tension anywhere is below its cable's minimum, or if it hangs in a bight, with its ends closer than 90% of its length. A junction with two ropes and no drag never hides a bight: every stretch of a row of ropes is judged, not just the whole row, and the ropes of any stretch that's under 90% are slack.
6. Adjusting changes nothing but the lengths on the drums, and no winch moves unless the rig is then approved at the ship's own speed and current. It never leaves my rig worse by this order: approved at the ship's own, then fewer of the envelope's points unapproved, then even at the ship's own, then a smaller worst spacing error over the approved points and the ship's own.
7. A speed at which my rig has a steady shape that breaks no rule is approved, whichever end of each rope I call `from`.
8. Every streamer and junction is worked out with the figures that I gave for it.
9. An envelope is said to hold if and only if every one of its points is approved and even, for the lengths that I'm given.
10. The marks in the table of winches, the rest of the report, the plan, the printed rig and the exit code are all for the same lengths.
11. The first search starts near my lengths, and takes each rope by itself. Its setting is then judged by every rule, rows included. If it works, it's the one that's chosen, and I wait for no later search. If not, the one that's chosen is never worse, by rule 6's order.
12. I never need an envelope of just the ship's own point to get my rig approved or even. Rule 6's order comes before this, so with a wider envelope, an even setting that loses approved points is still turned down.

## Other rules
- The ship doesn't crab, but points along its track.
- Any crossing seen from above counts, even if one line could pass under the other. A rope's own thickness isn't counted.
- A line that lies on top of another for its whole length is rejected, so a doubled rope has to be described as one.
- Ends within 5 mm of each other count as shared only if they're tied together: on one joint, both on the ship, or joined by ropes of up to 1 cm.
- A line that reaches more than 1,000 km from the ship can't be tested for crossings, so its shape is rejected.
- A rejected shape gets no figures in the report. The plan still draws it, with the lines at fault in red.
- A streamer can't be slack, since its tail is free.
- Lengths are adjusted for the ship's own speed and current and for the envelope's points, and not to widen the range of speeds. That range is for those lengths and the ship's own cross current.
- The search first tries to keep about 10% inside each limit on tension, and settles for less if that gives no setting that works. In the end, a rope may be at its very limit.
- The other winches make up for one that has reached its drum's `least_m`.
- The later searches may take up to 10 seconds for six streamers, and 30 for 24, in all.
- A length has at most three decimal places, not counting zeros at its end. A given length that's between marks, under its drum's `least_m` or over the capacity is refused, not rounded.
- The limits on a cable's minimum tension and working load hold for a streamer's cable too, and for a cable that nothing is made of.
- Names are unique across the ropes and all that they join, and every part has to be joined to the ship.
- An envelope's currents have no limit.
- `--print rig` includes any `--speed` and `--current`, and writes out the defaults, apart from a minimum tension, which goes on following the working load, and a `least_m`, which is only written if it was given.
- Figures are judged before they're rounded for the report, so a rope may be slack at "1.5 kN, under its minimum of 1.5", and a minimum of 0.01 kN is shown as 0.0.
- If the plan or the rig is printed and only the envelope fails, the warning on standard error says so.
