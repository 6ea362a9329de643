# Reviews

## 2027-01-09, after `--least-move`
One bug was found. No wrong approval, panic or mismatch between the outputs was seen.

### Bug: with a junction in the lead-ins, an even setting is missed, or nothing is adjusted at all
**Input.** The six streamers, with larger deflectors, a middle spreader, one lead-in that has no drum, and a junction 20 m before each head. The junctions have no drag, and the rope on each side is the same.

    python3 - > rig.json <<'END'
    import json
    rig = json.load(open("examples/six-streamers.json"))
    rig.update(spacing_m=95, junctions=[])
    for cable in rig["cables"].values(): cable["min_tension_kn"] = 0.3
    for deflector in rig["deflectors"]: deflector["area_m2"] = 25
    ropes = rig["ropes"]
    del ropes[2]["drum"]
    ropes.append({"name": "spreader 3-4", "from": "S3", "to": "S4", "cable": "spreader", "length_m": 108})
    for rope in ropes[1:7]:  # Leave this loop out for the rig with no junctions.
        link = "link " + rope["to"]
        rig["junctions"].append({"name": link})
        ropes.append({"name": "end " + rope["to"], "from": link, "to": rope["to"], "cable": "lead-in", "length_m": 20})
        rope.update(to=link, length_m=rope["length_m"] - 20)
    print(json.dumps(rig))
    END
    tmp/main rig.json

**The right answer** is an even setting, and exit code 0, since the spec asks for lengths that hold the streamers evenly apart. With the first eight ropes at 432, 409, 400, 428, 373, 342, 350 and 386 m, `--keep-lengths` approves this rig, 0.23 m out where 1 m is allowed. The program finds that setting itself if the junctions are left out, though the gear is the same.

**What it did.** It said "No better lengths were found.", left a gap 12.95 m out, and exited with 1.

README.md allows that the search may miss a setting, most likely on coarse marks. But these are the example's marks, and the miss isn't rare. Of 441 draws from variants of this rig that it made even with no junctions, it missed 30 once a junction was put in one lead-in or in all, and left them 1 to 13 m out. Some draws were repeats. Another rig, with 0.1 m marks, was left 11.52 m out, though moving one winch halved that.

### For the owner to decide
- **A junction hides a bight.** The 90% rule is for each rope by itself. Take the six streamers with the winches at 456, 440, 400, 398, 385, 442, 477 and 472 m, and `--keep-lengths`. Spreader 2-3 hangs in a bight, and no speed is approved. Describe it as 68 m and 40 m with a junction between, and the same shape is approved from 3.2 to 6.7 knots. Should ropes that are joined end to end be judged as one?
- **`--least-move` can give the crew moves that mend nothing.** With those winches at 490, 480, 424, 392, 386, 430, 440 and 484 m, the rig is tangled. `--least-move 23` lists three moves of 23 to 42 m, and the same two lines still cross. Rule 6 doesn't count the range of speeds either, so one drawn rig that was approved from 4.7 to 5.6 knots, though not at its own 4.2, was given lengths that are approved at no speed. The report does say so, and the exit code is 1. Should any winch move, if the result isn't approved?
- **`--least-move` can move nothing, where the ticket would make the large moves.** This is the open question in NOTES.md. With the winches at 460, 472, 414, 408, 410, 434, 454 and 482 m, `--least-move 6` leaves a gap 3.58 m out, rather than tangle the rig.

### What was tried
- `--least-move` on over 200 drawn rigs of 2 to 8 streamers, some with envelopes, at and just over the size of a move. The lengths were checked against the ticket and rule 6, and the table, report, plan and exit code against `--keep-lengths` on the printed rig. So were 29 good and bad ways to write METRES.
- 900 drawn rigs, mirrored and with their parts shuffled, got the same verdict and speeds each way. 400 with ropes cut in two at a junction did too, apart from two bights like the one above.
- Finding a known even setting again, after moving its winches by up to 15 m, missed 1 of 1,155, on 5 m marks. Piping an uneven result back in made it even for 3 of 115 rigs.
- Files that were empty, cut short, doubled or behind a link, repeated and misspelt fields, markup in names, a full disk, and 1,200 rigs with extreme figures. Only absurd figures, such as a `skin_drag` of 1,000,000, were slow, at over 30 s.
- 24 streamers with 77 points took up to 13 s, and six streamers with 1,000 points that can't all hold took up to 27 s.
