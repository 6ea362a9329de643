# Notes

## Open questions
SPEC.md is a brief, so these were decided here. The owner may want another answer.

- **When is a rope slack?** In moving water a loose rope still carries its own drag, so its tension is hardly ever zero. Here it's slack if its tension anywhere is below its cable's minimum, or if it hangs in a bight, with its ends closer than 90% of its length.
- **Does the ship crab into the current?** Here it doesn't. It points along its track, and the cross current is square to that track and the same everywhere.
- **Must the spacing hold for a speed to be approved?** Here it needn't, since the spec ties approval to slack and load. The speeds at which the spacing holds too are reported separately.
- **Do lines cross if one could pass under the other?** Here they do. The rig is seen from above, and has no depth.

## Rules that must always hold
1. The shape and the tensions that I'm shown are steady: the forces balance at every joint, and every rope reaches both of its ends.
2. My streamers keep their order from port to starboard.
3. A solution in which two lines cross is rejected.
4. Every length that I'm told to pay out is a whole number of winch marks, and fits on its drum.
5. No speed is approved at which a rope goes slack or exceeds its working load.
6. Adjusting changes nothing but the lengths on the drums, and never leaves a working rig worse than it was.
