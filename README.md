# spread

A survey ship tows long listening cables, called streamers, which wing-like deflectors hold apart. This program tells the gear engineer how much rope each winch should pay out so that the streamers lie evenly apart, with nothing tangled, slack or overloaded. You describe the rig in a JSON file, and it works out the steady shape and the tensions, as seen from above.

## A first run
Build the program, which takes about 15 seconds, and run it on the example with six streamers:

    stet build
    tmp/main examples/six-streamers.json

It prints this report. Two tables are left out here, which give each rope's tension and where each streamer and deflector lies.

    As given, a gap is 3.14 m out. The rest of this report is for these new lengths.

    Winch          From mark  To mark  Pay out m
    port tow             240      245         10
    lead-in 1            460      449        -11
    lead-in 2            420      428          8
    lead-in 3            400      394         -6
    lead-in 4            400      395         -5
    lead-in 5            420      429          9
    lead-in 6            460      450        -10
    starboard tow        240      245         10

    Approved at 4.5 knots with a cross current of 0.3 to starboard.

    …

    Spacing: even, up to 0.82 m from 100 m, where 1 m is allowed
    Towing force: 231.8 kN aft, and 15.4 kN to starboard

    Speeds tried: each 0.1 up to 10.0 knots
    Approved speeds: 2.9 to 5.9 knots
    With even spacing too: 2.9 to 5.9 knots

The file asks for streamers that are 100 m apart, give or take 1 m, and with its lengths one gap is 3.14 m out. The table says how to mend that. The crew pays out the port tow rope by 10 m, from mark 240 to mark 245, hauls in lead-in 1 by 11 m, and so on.

With those lengths the rig is **approved**, which means that the streamers are in order, no lines cross, no rope is slack, and no rope or streamer is over its working load. Spacing isn't part of approval, so it has its own line. It's **even**, since no gap is more than the allowed 1 m out. The last lines say that the same lengths stay approved and even from 2.9 to 5.9 knots, in this current. Only whole tenths of a knot are tried, and on a rig that's on the edge of a crossing, a speed between two approved tenths can be rejected.

## Other ways to run it

    tmp/main examples/six-streamers.json --keep-lengths     # report on the lengths as given
    tmp/main examples/six-streamers.json --least-move 6     # skip any winch move under 6 m
    tmp/main examples/six-streamers.json --speed 5 --current -0.5
    tmp/main examples/six-streamers.json --print plan > plan.svg       # draw it from above
    tmp/main examples/six-streamers.json --print rig > adjusted.json   # save the new lengths
    tmp/main examples/whole-survey.json      # find one setting for many speeds and currents

The program exits with 0 if the rig **works**, which means that it's approved and even at the ship's own speed and current, and throughout any envelope (see "One setting for the whole survey"). It exits with 1 if it doesn't work, 2 for bad input and 3 if its output was lost, or quietly with 141 if a pipe was closed early. examples/four-streamers.json shows a 1, because its spreaders are too short to allow for their sag.

To make a copy to ship, run `stet release -o out/spread`. That proves the claims and runs all the tests first, so it takes many minutes.

## Describing a rig
A rig is a JSON file, or `-` for standard input. Start from an example. A field with a default in brackets may be left out.

| Field | What it holds |
|-|-|
| `speed_knots` | The ship's speed along its track. |
| `cross_current_knots` [0] | The current square to the track, positive to starboard. |
| `top_speed_knots` [10] | The highest speed to try, in whole tenths, up to 100. |
| `spacing_m`, `spacing_tolerance_m` | The gap wanted between streamers, and how far each may be from it. |
| `envelope` [none] | The speeds and currents that one setting has to cover. See below. |
| `cables` | For each named kind of rope or streamer: `diameter_mm`, `normal_drag` (the coefficient across it, on its diameter), `skin_drag` (along it, on its circumference), `stiffness_kn` (EA), `working_load_kn` and `min_tension_kn` [1% of the working load]. The working load can't be over 1,000,000 kN, and the minimum, given or by default, can't be under 0.01 kN. |
| `tow_points` | `name`, `starboard_m` (negative to port) and `aft_m` [0]. |
| `deflectors` | `name`, `side` (`port` or `starboard`), `area_m2`, and the coefficients `lift` and `drag`. |
| `junctions` [none] | Other places where ropes meet: `name` and `drag_m2` [0], which is an area times its coefficient. |
| `streamers` | At least two, **from port to starboard**: `name`, `cable`, `length_m`, `head_drag_m2` [0] and `tail_drag_m2` [0]. |
| `ropes` | `name`, `cable`, `length_m` with no tension on it, and `from` and `to`, which each name a tow point, a deflector, a junction or a streamer (its head). A rope may be adjusted only if it has a `drum`, with `mark_m`, `capacity_m` and `least_m` [one mark]. That's the shortest length that it may leave out, and needn't fall on a mark. |

**Set `least_m` on every drum.** Without it, adjusting may haul a rope in to its last mark, with no warning, and leave a deflector or a streamer's head right by the stern.

## How lengths are found
A rig that already works isn't adjusted, so to get closer spacing, lower its tolerance.

The first search starts near the given lengths, and if its setting works, that's the answer. If not, later searches start afresh with the streamers' heads abreast at several distances astern, go closer to the limits on tension, and settle for approval if the spacing is out of reach. They include the search for an envelope of just the ship's own speed and current, at the rig's own tolerance, so there's no need to give one. Their lengths may be far from the given ones. If no setting works, you get the best that was found, and the lengths stay as they were unless that's approved and strictly better.

All of the searches are local, so **"No better lengths were found" doesn't mean that there are none,** and an uneven answer may not be the closest. They can still miss:
- a setting in which the streamers' heads are far from level, such as a zigzag that takes up spreaders which are much longer than the spacing
- one that has almost nothing to spare on a tension, a bight or a crossing, or is one of very few on coarse marks
- one that's only reached from a start that isn't tried. A rig of 20 streamers or more, or fewer with many junctions, gets fewer starts
- one that's even at the ship's own speed and current and also keeps every point of an envelope approved, if the given lengths are far from it

If you know of better lengths, put them in the file, and the search starts from there.

On 4 cores, 24 streamers take about a second if the first search works. If it doesn't, six streamers take up to about 5 seconds, and 24 up to about 18. An envelope adds to that.

## One setting for the whole survey
Lengths that suit one speed and current can fail when the current reverses. An envelope says what else they have to cover. examples/whole-survey.json is the six streamers with this one:

    "envelope": {"speed_knots": [4.2, 4.8], "cross_current_knots": [-0.8, 0.8], "spacing_tolerance_m": 2}

Each pair is low and then high, in whole tenths of a knot, and the two may be equal. The envelope's points are every tenth of speed with every tenth of current, ends included, so this one has 7 × 17 = 119. **Nothing between the points is tried.** The tolerance defaults to the rig's. An envelope is refused, with exit code 2, if a pair is missing, backwards or off the tenths, a speed is under 0.1 or over the top speed, its tolerance is under the rig's, or it has over 1,000 points.

Each point is judged as `--keep-lengths` would judge it, by the envelope's tolerance, and fails unless it's approved and even. A rig works if no point fails, and it's approved and even, by its own tolerance, at the ship's own speed and current. Only then is the exit code 0, whatever is printed.

`--speed` and `--current` change only the ship's own, which needn't be among the points. The plan and the rest of the report are about those. `--print rig` keeps the envelope, and writes its tolerance only if it was given.

**The report** on that example begins "As given, a gap is 3.14 m out, and the envelope fails at 119 of 119 points." It ends with a row for each current:

    Envelope, where spacing may be 2 m out:
    Current          Approved          Even too  Gap out m  Most load
    -0.8     4.2 to 4.8 knots  4.2 to 4.8 knots       0.95        65%
    -0.7     4.2 to 4.8 knots  4.2 to 4.8 knots       0.95        64%
    …
    0.8      4.2 to 4.8 knots  4.2 to 4.8 knots       0.92        65%

    The envelope holds at 119 of 119 points.

A row has the approved speeds, those that are even too, the worst spacing error, and the highest load on any rope or streamer. The last two cover the row's approved points, and are `-` if it has none. An envelope that doesn't hold gets a line like "The envelope FAILS at 18 of 28 points: 12 not approved, and 6 uneven." The verdict and faults follow for the first and the last unapproved point, by current and then speed.

**Adjusting** looks for one setting that works, within the drums' limits, and leaves a rig alone if it already does. Failing that, it gives the best that it found, by this order:
1. Approved at the ship's own speed and current. The lengths that it chooses always are.
2. Fewer points unapproved, however much spacing that costs.
3. Even at the ship's own.
4. A smaller worst spacing error, over the approved points and the ship's own.

Lengths change only for a strictly better setting. So an envelope that's too wide can turn an even rig into an uneven one, for the sake of a few more points. If it does, narrow the envelope.

## Skipping small moves
Each move of a winch is a job on deck, and `--least-move METRES` gives up some spacing to skip the small ones. The lengths are chosen as usual, with or without an envelope. Then any winch whose length would change by less than METRES, in or out, stays at its given mark. A move of exactly METRES is made. The other winches go where they would have gone, and don't make up for those that stay.

The report, the plan, the printed rig and the exit code are all for the lengths that result. **Check the verdict:** the spacing may come out uneven, and a point of the envelope that needed the small moves to be approved won't be. On the six streamers, `--least-move 6` is still even, but `--least-move 8.5` leaves a gap 1.71 m out, and exits with 1.

In the table of winches, one that stays shows the same mark twice, and 0. A line after the table names those that would have moved:

    Skipped, as under 8.5 m: lead-in 2, lead-in 3, lead-in 4

If every move is skipped, the report begins "No move is as much as 12 m.", and goes on for the given lengths.

**Skipping never leaves a rig worse than it was given,** by the order above. The large moves alone can tangle an approved rig, or widen its worst gap. If they would, no winch moves, and the report is for the given lengths. Try a smaller METRES. It begins like this:

    No winch is moved, since skipping these moves, as under 6 m, would leave the rig worse than as given: lead-in 5, lead-in 6

**No winch moves unless the rig is then approved** at the ship's own speed and current. If it's unapproved there both as given and after its large moves, the report is for the given lengths too, and that line has "would leave the rig unapproved".

METRES has to be more than 0, with at most three decimal places, or it's refused with exit code 2. It changes nothing with `--keep-lengths`, and isn't written into the printed rig.

## The model
The rig is flat, in a uniform stream of sea water at 1,025 kg/m³. Ropes stretch, and curve under drag that goes by the square of the flow across and along them. A deflector's lift is square to the flow, with fixed coefficients. Streamers trail straight along the flow, and gaps are measured square to them. There's no depth, weight, wake, turning or swell. NOTES.md has the rules that must always hold, and the smaller ones that aren't given here.

A rope is slack if its tension anywhere is under its cable's minimum, or if it hangs in a bight, which means that its ends are closer than 90% of its length. Ropes that are joined end to end, by junctions with just two ropes and no drag, are also judged as one, and so is each stretch of such a row. **Any drag on a junction, or a third rope, ends the row,** so a bight isn't seen across a float, however small.

Two lines that share an end may meet there, and may not cross anywhere else. **Beside a shared end, an overlap of less than 5 cm may pass as that end.** Lines that leave it close together, and don't cross, are approved. Anywhere else, lines that come within about 5 mm count as crossing, even where each has a joint of its own. Only ropes of up to 1 cm tie two ends into one.

## What's proved, and what's only tested
In short, it's proved that the program judges the shape that it has worked out by the rules. It approves no shape that's out of order, crossed, slack or overloaded. Every length that it gives is a whole number of marks within the drum's limits, and it moves no winch unless the rig is then approved. It's only tested that the shape is physically right, that a bight is rightly measured, that the search finds good lengths, and that the file is read and the report is written rightly. Nothing has been compared with measurements at sea.

The proofs are about the positions and tensions that were worked out, in floating point. How close those are to the real ones is only tested. The proofs begin once the file and the options have been read, and end before the answer is written out, so putting the answer on the page is only tested too. No proof says that the program finishes, or never panics.

**Proved**
- **The gear.** Each rope gets the ends, length, drum and cable that it was given, each streamer its own length, cable and drags, and each junction its own drag. The streamers keep their listed order. No line has a minimum tension under 0.01 kN, or a working load over 1,000,000 kN. Each speed is solved at that speed, in the rig's current. It's only tested that the tow points are put where the file says, that each deflector gets its own side, lift and drag, and that lengths, knots and drags are rightly turned into the solver's metres and forces.
- **Marks.** What a winch pays out is always a whole number of marks, no less than its drum's `least_m` and no more than its capacity.
- **Approval.** A speed is approved if and only if a shape was found, and in that shape the streamers are in order, no lines cross, no rope is slack and nothing exceeds its working load. A shape that's out of order or crossed is always rejected. Finding the rows of ropes, and measuring a bight, are only tested.
- **Tension.** A rope is worked out at a row of stations, and its least and most tension are the extremes of those. At an approved speed, no station is under the rope's minimum or over its working load. A streamer's most tension is worked out from its own figures. The formula for that, and what happens between a rope's stations, are only tested.
- **Crossings.** Each line is drawn as an unbroken chain of straight pieces, to the nearest millimetre. A rope's chain runs from joint to joint through its stations, and a streamer's chain starts at its head. Two chains count as crossing if and only if one lies on the other, or they come within 5 mm (both aft and abeam) anywhere but beside a shared end. Approved chains only meet where they come from ends that are tied together, with every corner on the way under 4.5 cm from the other chain. That leaves 5 mm of the 5 cm for error in drawing them. These are only tested:
  - which way a streamer trails from its head, and how far
  - the error in drawing, and how far apart two chains get between their corners
  - which joints are tied together
  - which two lines a report names
  - that only a line beyond 1,000 km is rejected as too far to draw
- **Spacing.** The spacing error is that of the worst gap between neighbours, whether wide or narrow. The spacing is even if and only if every gap is within the tolerance.
- **Speeds.** The approved range holds every tenth of a knot that's approved, up to the top speed, and no other. "With even spacing too" holds just those of them at which the spacing is even. Speeds between the tenths aren't tried.
- **Either end.** The same shape is found, and the same speeds are approved, whichever end of each rope is `from`. This is for the lengths as given. For the search for new ones, it's only tested.
- **The envelope.** An envelope is accepted if and only if it's within the limits above, and it gets the ends and the tolerance that it was given. Every point is judged, at its own speed and current and by the envelope's tolerance. The report's verdict begins "The envelope holds" if every point is approved and even for the final lengths, and "The envelope FAILS" if not. Refusing a pair that's missing or off the tenths, the table and the counts are only tested.
- **Adjusting** changes nothing but what the winches pay out, and leaves a rig alone if it works. The new lengths that it chooses, before any move is skipped, are always approved at the ship's own speed and current, and if the old ones were too, the new ones are strictly better by the order above. With no envelope, that means a smaller spacing error. It isn't proved to find the best lengths, or any, so "No better lengths were found" doesn't mean that there are none.
- **Skipping small moves** changes nothing but what the winches pay out. Either just the moves under METRES are skipped, or, if that's judged to leave the rig unapproved or worse, no winch moves. With or without `--least-move`, no winch moves unless the rig is then approved at the ship's own speed and current. A rig that was approved at the ship's own speed and current stays approved there, and is no worse by the order above. If skipping gives an approved rig, it's only turned down when the given one is strictly better.
- **The exit code** is 0 if the final rig is approved and even, at the ship's own speed and current and at every point of any envelope, and 1 if it isn't. That leaves out `--help`, bad input and lost output. The same rig is handed to the code that writes the table of winches, the rest of the report, the plan and the printed rig.

**Every solve checks** that each rope reaches its joints and the forces cancel, to one part in a billion. It's proved that the check means this, and that every approved shape has passed it. If it fails there's no shape, and the speed isn't approved. That mostly happens when a rope that lies along the flow is so long that it folds back on itself, with no tension at the fold.

**Only tested,** on chosen and drawn rigs
- The physics is compared with a catenary, a hand calculation and a separate model made of beads and springs. The towing force is compared with the drag on all the gear.
- For a 400 m rope, the least and most tension agree with a formula for its whole curve, to 0.1% and half a newton.
- A chain is within 2.5 mm of its rope's curve, and the ropes that are reported to cross are just those that do, by a separate model that takes 1,000 steps along each.
- A good shape is found whenever one can be reached by paying out or slowing down gently.
- On rigs that have an even setting, one is found from any marks, wherever the tow points are and however close the drums' least lengths are to it. That goes for ropes with junctions in them too, and for 12 and 24 streamers that start fully paid out. What the search can still miss is under "How lengths are found".
- A slow rig that has approved lengths gets some, whatever spacing is wanted. An envelope of just the ship's own point never makes a rig approved or even that wouldn't be without it.
- Putting junctions with no drag into a rope never hides a bight. A setting from the first search is kept if it works.
- On rigs that have a setting that works for their envelope, one is found, even where lines would cross at its edge or a working load has under 1% to spare. Twelve variants of a rig with two winches each get a setting that works, or else the best of all. This search is local too. On 983 drawn rigs that had a setting that works, often with little to spare, it missed 2. It was tuned on those rigs, so it may miss a few more. On 4 cores it adjusts 24 streamers for 77 points in about 3 seconds, or 10 to 25 if no setting works.
- The command line and the JSON are read rightly, and the report, the plan and the adjusted rig are written rightly, including the marks that they show and the moves that are named as skipped.

## Working on the code
Start at src/main.stet. It reads the rig, has trim.stet choose lengths and moves.stet decide which winches move, and prints the answer. `run_stages` in trim.stet says which searches run, when and why. The rules for approval are in approval.stet, and the one for bights is in bight.stet.

Each module's tests are beside it, and the rigs that they share are in src/samples.tests. The tests in src/command run the whole command, with a file for each subject, and the scripts in test/ try the built program. `stet test` is enough while you work. Before a change lands, it has to pass `stet prove --thorough` and `stet test --thorough --scripts`.
