# Notes

## Open questions
SPEC.md is a brief, so these were decided here. The owner may want another answer.

- **When is a rope slack?** In moving water a loose rope still carries its own drag, so its tension is hardly ever zero. Here it's slack if its tension anywhere is below its cable's minimum, or if it hangs in a bight, with its ends closer than 90% of its length.
- **Does the ship crab into the current?** Here it doesn't. It points along its track, and the cross current is square to that track and the same everywhere.
- **Must the spacing hold for a speed to be approved?** Here it needn't, since the spec ties approval to slack and load. The speeds at which the spacing holds too are reported separately.
- **Do lines cross if one could pass under the other?** Here they do. The rig is seen from above, and has no depth.

## Rules that must always hold
1. The shape and the tensions that I'm shown are steady: the forces balance at every joint, and every rope reaches both of its ends.
2. My streamers keep their order from port to starboard.
3. A solution in which two lines cross is rejected, near a shared end or anywhere else. Beside a shared end, an overlap of less than 5 cm may pass as that end.
4. Every length that I'm told to pay out is a whole number of winch marks, and fits on its drum.
5. No speed is approved at which a rope goes slack or exceeds its working load.
6. Adjusting changes nothing but the lengths on the drums, and never leaves a working rig worse than it was.

## Other rules
- A streamer is held to its working load too. It can't be slack, since its tail is free.
- Lines that only touch count as crossing, unless it's beside an end that they share. A line that lies on top of another for its whole length is rejected, so a doubled rope has to be described as one. Ends within 5 mm of each other count as shared.
- A rejected shape gets no figures in the report. The plan still draws it, with the lines at fault in red.
- A rig that's already approved and even isn't adjusted. To get closer spacing, lower the tolerance.
- If no even setting is found, the most even one that was found and approved is given. If none was approved, the lengths stay as they were.
- Lengths are adjusted for the ship's speed alone, and not to widen the range of speeds. That range is for those lengths and the same cross current.
- The search first tries to keep about 10% inside each limit on tension, and settles for less if that gives no even setting.
- A length has at most three decimal places. One on a drum is at least one mark, and a given length that's between marks or over the capacity is refused, not rounded.
- Names are unique across the ropes and all that they join, and every part has to be joined to the ship.
- A line that reaches more than 1,000 km from the ship can't be tested for crossings, so its shape is rejected.
- `--print rig` includes any `--speed` and `--current`, and writes out the defaults.
