#!/usr/bin/env python3
# Adjusts a spread of 24 streamers, about the most that any ship tows, and checks the answer.
import json
import math
import os
import subprocess
import sys
import time


def make_rig(count):
    pairs = count // 2
    setback = 300 + 50 * pairs
    strong = pairs * pairs / 4 + 1

    def cable(diameter, normal, skin, stiffness, load):
        return dict(diameter_mm=diameter, normal_drag=normal, skin_drag=skin,
                    stiffness_kn=stiffness, working_load_kn=load, min_tension_kn=1)

    row = ["port"] + [f"S{n}" for n in range(1, count + 1)] + ["starboard"]
    ropes = []
    for place, name in enumerate(row):
        side = "port" if place <= pairs else "starboard"
        is_deflector = name == side
        offset = abs(place - pairs - 0.5) * 100 - (58 if is_deflector else 6)
        error = place * 37 % 41 - 20
        ropes.append({
            "name": f"line to {name}", "from": side + (" quarter" if is_deflector else " stern"),
            "to": name, "cable": "tow rope" if is_deflector else "lead-in",
            "length_m": round(math.hypot(offset, setback)) + error,
            "drum": {"mark_m": 1, "capacity_m": 2 * setback + 100 * pairs},
        })
        if place > 0:
            ropes.append({
                "name": f"spreader to {name}", "from": row[place - 1], "to": name,
                "cable": "spreader", "length_m": 60 if place in (1, count + 1) else 102,
            })

    return {
        "speed_knots": 4.5, "cross_current_knots": 0.3, "spacing_m": 100, "spacing_tolerance_m": 1,
        "cables": {
            "tow rope": cable(32, 1.2, 0.02, 40000 * strong, 120 * strong),
            "lead-in": cable(40, 0.6, 0.015, 50000, 120),
            "spreader": cable(18, 1.2, 0.02, 12000 * strong, 50 * strong),
            "streamer": cable(60, 1.2, 0.006, 3000, 40),
        },
        "tow_points": [
            {"name": f"{side} {name}", "starboard_m": sign * metres}
            for side, sign in (("port", -1), ("starboard", 1))
            for name, metres in (("quarter", 18), ("stern", 6))
        ],
        "deflectors": [
            dict(name=side, side=side, area_m2=1.4 * pairs * pairs + 4, lift=1.5, drag=0.375)
            for side in ("port", "starboard")
        ],
        "streamers": [dict(name=name, cable="streamer", length_m=4000) for name in row[1:-1]],
        "ropes": ropes,
    }


def run(rig_text, *options, exit_code=0):
    done = subprocess.run([os.environ["PROGRAM"], "-", *options], input=rig_text,
                          capture_output=True, text=True)
    assert done.returncode == exit_code, done.stdout + done.stderr
    return done.stdout


def lengths_of(rig):
    return [rope["length_m"] for rope in rig["ropes"]]


count = int(sys.argv[1]) if len(sys.argv) > 1 else 24
given = make_rig(count)
adjusted = run(json.dumps(given), "--print", "rig")
for before, after in zip(given["ropes"], json.loads(adjusted)["ropes"]):
    if "drum" in before:
        assert after["length_m"] % 1 == 0 and 0 < after["length_m"] <= before["drum"]["capacity_m"]
    else:
        assert after["length_m"] == before["length_m"]

report = run(adjusted, "--keep-lengths")
streamers = {streamer["name"] for streamer in given["streamers"]}
rows = [line.split() for line in report.splitlines() if line.split(" ")[0] in streamers]
assert len(rows) == count and all(abs(float(row[3]) - 100) <= 1 for row in rows[1:]), report
assert "Approved speeds: none" not in report, report
assert run(adjusted, "--print", "plan").count("<polyline") == len(given["ropes"]) + count
print("\n".join(report.splitlines()[-6:]))

# Without its one move of under 5 m the rig would stay tangled, so no winch moves.
spared = json.loads(run(json.dumps(given), "--least-move", "5", "--print", "rig", exit_code=1))
assert lengths_of(spared) == lengths_of(given)

# Each winch goes where it would have gone, unless that's under 3 m from where it is.
eased = json.loads(adjusted)
eased["ropes"][0]["length_m"] += 6
answers = [json.loads(run(json.dumps(eased), *options, "--print", "rig"))
           for options in ([], ["--least-move", "3"])]
moves = [[after - before for before, after in zip(lengths_of(eased), lengths_of(answer))]
         for answer in answers]
assert moves[0] != moves[1] == [move if abs(move) >= 3 else 0 for move in moves[0]], moves

# Every third drum is now stopped 2.5 m short of that answer, and the others have to make up for it.
winched = [pair for pair in zip(given["ropes"], json.loads(adjusted)["ropes"]) if "drum" in pair[0]]
for before, after in winched[::3]:
    before["drum"]["least_m"] = after["length_m"] + 2.5
    before["length_m"] = max(before["length_m"], after["length_m"] + 3)
for rope in json.loads(run(json.dumps(given), "--print", "rig"))["ropes"]:
    if "drum" in rope:
        assert rope["drum"].get("least_m", 1) <= rope["length_m"] <= rope["drum"]["capacity_m"]

# With every drum fully paid out, the even settings are all far away.
for streamer_count in (12, count):
    paid_out = make_rig(streamer_count)
    for rope in paid_out["ropes"]:
        if "drum" in rope:
            rope["length_m"] = rope["drum"]["capacity_m"]
    start = time.monotonic()
    assert "Spacing: even" in run(json.dumps(paid_out))
    seconds = time.monotonic() - start
    print(f"{streamer_count} paid-out streamers were made even. That took {seconds:.1f} s.")

# No setting is as even as this, so every search has its turn.
hopeless = make_rig(6)
hopeless["spacing_tolerance_m"] = 0.0001
start = time.monotonic()
assert "Spacing: UNEVEN" in run(json.dumps(hopeless), exit_code=1)
assert time.monotonic() - start < 10


# Adjusts a rig for an envelope of 77 points, and returns the report and the seconds it took.
def adjust_for_envelope(rig, speeds, currents, tolerance, exit_code):
    rig["envelope"] = dict(speed_knots=speeds, cross_current_knots=currents,
                           spacing_tolerance_m=tolerance)
    start = time.monotonic()
    report = run(json.dumps(rig), exit_code=exit_code)
    seconds = time.monotonic() - start
    print(f"{report[report.index('The envelope '):].splitlines()[0]} That took {seconds:.1f} s.")
    return report, seconds


# The lengths that suit 4.5 knots overload a rope at 4.8, so others have to be found.
report, seconds = adjust_for_envelope(json.loads(adjusted), [4.2, 4.8], [-0.5, 0.5], 2, exit_code=0)
assert seconds < 30
assert "and the envelope fails at" in report, report
assert report.endswith("The envelope holds at 77 of 77 points.\n"), report

# No setting is as even as this, so every stage of the search has its turn. It takes up to half of
# the 30 seconds, so its time is printed, but left unchecked in case the machine is busy.
hopeless = make_rig(count)
hopeless["spacing_tolerance_m"] = 0.01
report, _ = adjust_for_envelope(hopeless, [4.2, 4.8], [-0.5, 0.5], 0.01, exit_code=1)
assert report.endswith("0 not approved, and 77 uneven.\n"), report
