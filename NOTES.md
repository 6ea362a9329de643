# Notes

## Open questions
- **Is a row of ropes in a bight if only a stretch of it is?** The ticket measures between the row's far ends. But a rope in a bight can be cut in two and still be part of a longer row that's nearly straight, and rule 13 forbids that cut to hide it. So here every stretch of a row is judged, and the ropes of one that's under 90% are slack.
- **Does rule 15 hold for a rig with a wider envelope?** Such a rig gets the searches for its own point too, so it's approved whenever they find how. But rule 6 puts approved points before even spacing, so an even setting that loses points is still turned down.

## Rules that must always hold
1. The shape and the tensions that I'm shown are steady: the forces balance at every joint, and every rope reaches both of its ends.
2. My streamers keep their order from port to starboard.
3. No shape is approved, as given or after adjusting, in which one line crosses another, near a shared end or anywhere else. Beside a shared end, an overlap of less than 5 cm may pass as that end.
4. Every length that I'm told to pay out is a whole number of marks, no less than its drum's `least_m` and no more than its capacity.
5. No speed is approved at which a rope goes slack or exceeds its working load.
6. Adjusting changes nothing but the lengths on the drums, and never leaves my rig worse by this order: approved at the ship's own speed and current, then fewer of the envelope's points unapproved, then even at the ship's own, then a smaller worst spacing error over the approved points and the ship's own.
7. A speed at which my rig has a steady shape that breaks no rule is approved, whichever end of each rope I call `from`.
8. Every streamer and junction is worked out with the figures that I gave for it.
9. An envelope is said to hold if and only if every one of its points is approved and even, for the lengths that I'm given.
10. A rig with no envelope gets the same answers as it did before there were envelopes, as quickly, unless rule 13 or a later search changes them.
11. The marks in the table of winches, the rest of the report, the plan, the printed rig and the exit code are all for the same lengths.
12. Unless the first search's setting hides a bight, the one that's chosen is never worse. If it works, it's the one that's chosen, as quickly as if there were no later searches and no `--least-move`.
13. A junction with two ropes and no drag never hides a bight.
14. No winch moves unless the rig is then approved at the ship's own speed and current.
15. I never need an envelope of just the ship's own point to get my rig approved or even.

## Other rules
- A rope is slack if its tension anywhere is below its cable's minimum, or if it hangs in a bight, with its ends closer than 90% of its length.
- The ship doesn't crab. It points along its track, and the cross current is square to that track and the same everywhere.
- Spacing isn't part of approval. The speeds at which it holds too are reported separately.
- Any crossing seen from above counts, even if one line could pass under the other.
- A streamer is held to its working load too. It can't be slack, since its tail is free.
- Away from a shared end, lines whose centres come within about 5 mm count as crossing. A rope's own thickness isn't counted.
- Lines that only touch count as crossing, unless it's beside an end that they share. A line that lies on top of another for its whole length is rejected, so a doubled rope has to be described as one. Ends within 5 mm of each other count as shared only if they're tied together: on one joint, both on the ship, or joined by ropes of up to 1 cm.
- A rejected shape gets no figures in the report. The plan still draws it, with the lines at fault in red.
- A rig works if it's approved and even at the ship's own speed and current, and no point of its envelope fails. One that works isn't adjusted. To get closer spacing, lower the tolerance.
- If no setting that works is found, the best that was found is given, by the order in rule 6. If none was approved at the ship's own speed and current, or none was strictly better, the lengths stay as they were.
- There's no limit on the spacing that's given up to approve one more point of an envelope.
- `--least-move` is applied after the lengths are chosen. A winch whose length would change by less, in or out, stays at its given mark, and the others don't make up for it. The result needn't be even, or better than what was given. If it's unapproved, or worse by rule 6, no winch moves.
- Lengths are adjusted for the ship's own speed and current and for the envelope's points, and not to widen the range of speeds. That range is for those lengths and the ship's own cross current.
- A range or an envelope vouches only for its tenths of a knot. On a rig that's on the edge of a crossing, a speed between two approved tenths can be rejected.
- The later searches may take up to 10 seconds for six streamers, and 30 for 24, in all.
- The search first tries to keep about 10% inside each limit on tension, and settles for less if that gives no setting that works. In the end, a rope may be at its very limit.
- A length has at most three decimal places, not counting zeros at its end. So has `--least-move`. A given length that's between marks, under its drum's `least_m` or over the capacity is refused, not rounded.
- Adjusting uses only the marks at or above a drum's `least_m`, and the other winches make up for one that has reached it. With no `least_m`, a rope may be hauled in to one mark, which can leave a deflector close to the stern.
- A cable is refused if its minimum tension, given or by default, is under 0.01 kN, or its working load is over 1,000,000 kN. That holds for a streamer's cable too, though a streamer can't be slack, and for a cable that nothing is made of.
- Names are unique across the ropes and all that they join, and every part has to be joined to the ship.
- A line that reaches more than 1,000 km from the ship can't be tested for crossings, so its shape is rejected.
- `--print rig` includes any `--speed` and `--current`, and writes out the defaults, apart from a minimum tension, which goes on following the working load, and a `least_m` and the envelope's tolerance, which are only written if they were given.
- Figures are judged before they're rounded for the report, so a rope may be slack at "1.5 kN, under its minimum of 1.5", and a minimum of 0.01 kN is shown as 0.0.
- If the plan or the rig is printed and only the envelope fails, the warning on standard error says so.
- An envelope is held to the file's top speed, and its currents have no limit.
