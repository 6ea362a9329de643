# Reviews

## 2027-01-09, second review: other layouts, the physics, and rigs near their limits
Two bugs were found, both in the search for lengths, and neither needs a junction. Each exits with 1. No wrong approval, wrong figure or panic was seen.

Lengths below are for the ropes with drums, in the file's order. To check one, put them in the file and use `--keep-lengths`.

### Bug 1: an overloaded or tangled rig is left as it is, though the winches can mend it
**Input.** The six streamers, with larger deflectors, at 6.2 knots.

    sed 's/"area_m2": 15/"area_m2": 25/' examples/six-streamers.json | tmp/main - --speed 6.2

**The right answer** is new lengths that are approved at 6.2 knots, since approval comes before spacing in rule 6's order. At 284, 260, 277, 324, 320, 274, 256 and 280 m the rig is approved, with its worst gap 25.01 m out. The program finds those itself if it's given an envelope of one point, 6.2 knots and 0.3, which asks for nothing more. It also finds approved lengths if `spacing_tolerance_m` is 500, though spacing isn't part of approval.

**What it did.** It said "No better lengths were found.", and left both spurs at 88 kN, over their working load of 70, and a gap 95.02 m out.

**A tangle is left in the same way.** With `spacing_m` at 50 and `--speed 2`, the four streamers get "No better lengths were found." and "lead-in 4 crosses starboard tow". They're approved, though far from even, at 482, 475, 391, 390, 475 and 482 m.

README.md allows that the search may miss a setting. But it left 7 rigs unapproved like this, of 273 variants of the two examples that differed only in deflector area, speed and spacing.

### Bug 2: even settings are missed on plain rigs too, with 1 m and 2 m marks
**Input.**

    sed 's/"area_m2": 15/"area_m2": 20/' examples/six-streamers.json | tmp/main - --speed 6.5

**The right answer** is an even setting, and exit code 0, as the spec asks. At 398, 406, 374, 351, 349, 373, 405 and 396 m the rig is approved and 0.04 m out. No winch there is more than 10 m from the program's answer, and an envelope of one point, 6.5 knots and 0.3, finds it.

**What it did.** It gave 392, 396, 369, 355, 355, 370, 397 and 392 m, which are 1.40 m out where 1 m is allowed, and exited with 1.

The miss can be much larger:
- The four streamers with `spacing_m` at 50 and `--speed 3` are left 18.91 m out. They're even at 196, 146, 209, 6, 107 and 108 m.
- With 15 m² deflectors too, and `--speed 2`, they get "No better lengths were found.", and stay 284.99 m out. At 144, 121, 21, 39, 138 and 146 m they're approved and 22.77 m out.
- README.md lists finding an even setting "from any marks" as tested. The 12 streamers of `make_rig(12)` in test/largest.py are made even from the marks that it gives, but are left 1.95 m out if every drum starts fully paid out. The 24 are left 2.11 m out.

It missed an even setting on 7 of those 273 variants, and on 16 of 527 drawn rigs that are known to have one. Only 2 of the 16 had a junction, so the last review's bug may be one case of this.

### For the owner to decide
- **Without `least_m`, the gear can be hauled right up to the stern, with no warning.** NOTES.md allows it. One drawn rig of two streamers, with deflectors too large for its spacing, had a tow rope hauled from 254 m to 0.5 m, and a streamer's head put 1.2 m astern, with exit code 0. The four streamers at 50 m and 3 knots have a lead-in hauled from 420 m to 13 m, and still aren't even. No example sets `least_m`. Should it be required, or should the report warn?

### What was tried
- 660 drawn rigs of 2 to 16 streamers, each from five sets of marks. They had odd counts, forked lead-ins, bridles, short streamers on a cross cable, inner or unequal deflectors, a deflector for each streamer, no tow ropes, or spreaders on drums.
- The physics, against a separate Runge-Kutta solver, on 463 of those, at 2 to 6 knots and in currents of up to 2. Positions agreed to 0.09 m, gaps to 0.02 m, and rope tensions and the towing force to 0.1 kN. That solver didn't settle on 4, each of which the program calls slack.
- Breaks in the approved range of speeds, on 1,980 settings. There were five, and each began at a crossing, not at a failure to find a shape.
- Envelopes on 220 of the drawn rigs, each from three sets of marks. One rig got a setting that works from only one of its three, and the rest always did.
- 6, 12 and 24 streamers that were stowed, fully paid out, or had one winch far out or the deflectors' sides swapped, which took up to 17 s. 24 streamers took 18 s for 961 points, and 32 s for 77 points with one spreader ten times too long.
- A byte order mark, Windows line ends, UTF-16, Latin-1, Norwegian names, a decimal comma, `inf` and `nan`. Each was read rightly or refused with exit code 2.

## 2027-01-09, after `--least-move`
One bug was found. No wrong approval, panic or mismatch between the outputs was seen.

### Bug: with a junction in the lead-ins, an even setting is missed, or nothing is adjusted at all
**Input.** The six streamers, with larger deflectors, a middle spreader, one lead-in that has no drum, and a junction 20 m before each head. The junctions have no drag, and the rope on each side is the same.

    python3 - > rig.json <<'END'
    import json
    rig = json.load(open("examples/six-streamers.json"))
    rig.update(spacing_m=95, junctions=[])
    for cable in rig["cables"].values(): cable["min_tension_kn"] = 0.3
    for deflector in rig["deflectors"]: deflector["area_m2"] = 25
    ropes = rig["ropes"]
    del ropes[2]["drum"]
    ropes.append({"name": "spreader 3-4", "from": "S3", "to": "S4", "cable": "spreader", "length_m": 108})
    for rope in ropes[1:7]:  # Leave this loop out for the rig with no junctions.
        link = "link " + rope["to"]
        rig["junctions"].append({"name": link})
        ropes.append({"name": "end " + rope["to"], "from": link, "to": rope["to"], "cable": "lead-in", "length_m": 20})
        rope.update(to=link, length_m=rope["length_m"] - 20)
    print(json.dumps(rig))
    END
    tmp/main rig.json

**The right answer** is an even setting, and exit code 0, since the spec asks for lengths that hold the streamers evenly apart. With the first eight ropes at 432, 409, 400, 428, 373, 342, 350 and 386 m, `--keep-lengths` approves this rig, 0.23 m out where 1 m is allowed. The program finds that setting itself if the junctions are left out, though the gear is the same.

**What it did.** It said "No better lengths were found.", left a gap 12.95 m out, and exited with 1.

README.md allows that the search may miss a setting, most likely on coarse marks. But these are the example's marks, and the miss isn't rare. Of 441 draws from variants of this rig that it made even with no junctions, it missed 30 once a junction was put in one lead-in or in all, and left them 1 to 13 m out. Some draws were repeats. Another rig, with 0.1 m marks, was left 11.52 m out, though moving one winch halved that.

### For the owner to decide
- **A junction hides a bight.** The 90% rule is for each rope by itself. Take the six streamers with the winches at 456, 440, 400, 398, 385, 442, 477 and 472 m, and `--keep-lengths`. Spreader 2-3 hangs in a bight, and no speed is approved. Describe it as 68 m and 40 m with a junction between, and the same shape is approved from 3.2 to 6.7 knots. Should ropes that are joined end to end be judged as one?
- **`--least-move` can give the crew moves that mend nothing.** With those winches at 490, 480, 424, 392, 386, 430, 440 and 484 m, the rig is tangled. `--least-move 23` lists three moves of 23 to 42 m, and the same two lines still cross. Rule 6 doesn't count the range of speeds either, so one drawn rig that was approved from 4.7 to 5.6 knots, though not at its own 4.2, was given lengths that are approved at no speed. The report does say so, and the exit code is 1. Should any winch move, if the result isn't approved?
- **`--least-move` can move nothing, where the ticket would make the large moves.** This is the open question in NOTES.md. With the winches at 460, 472, 414, 408, 410, 434, 454 and 482 m, `--least-move 6` leaves a gap 3.58 m out, rather than tangle the rig.

### What was tried
- `--least-move` on over 200 drawn rigs of 2 to 8 streamers, some with envelopes, at and just over the size of a move. The lengths were checked against the ticket and rule 6, and the table, report, plan and exit code against `--keep-lengths` on the printed rig. So were 29 good and bad ways to write METRES.
- 900 drawn rigs, mirrored and with their parts shuffled, got the same verdict and speeds each way. 400 with ropes cut in two at a junction did too, apart from two bights like the one above.
- Finding a known even setting again, after moving its winches by up to 15 m, missed 1 of 1,155, on 5 m marks. Piping an uneven result back in made it even for 3 of 115 rigs.
- Files that were empty, cut short, doubled or behind a link, repeated and misspelt fields, markup in names, a full disk, and 1,200 rigs with extreme figures. Only absurd figures, such as a `skin_drag` of 1,000,000, were slow, at over 30 s.
- 24 streamers with 77 points took up to 13 s, and six streamers with 1,000 points that can't all hold took up to 27 s.
