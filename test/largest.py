#!/usr/bin/env python3
# Runs the built program on large rigs and through its slowest searches. Each check makes its own
# rig, so they can run alone or in any order. An argument sets the number of streamers in place of
# 24, which is about the most that any ship tows.
import functools
import json
import math
import os
import subprocess
import sys
import time

LARGEST = int(sys.argv[1]) if len(sys.argv) > 1 else 24


def make_rig(count):
    pairs = count // 2
    setback = 300 + 50 * pairs
    strong = pairs * pairs / 4 + 1

    def cable(diameter, normal, skin, stiffness, load):
        return dict(diameter_mm=diameter, normal_drag=normal, skin_drag=skin,
                    stiffness_kn=stiffness, working_load_kn=load, min_tension_kn=1)

    row = ["port"] + [f"S{n}" for n in range(1, count + 1)] + ["starboard"]
    ropes = []
    for place, name in enumerate(row):
        side = "port" if place <= pairs else "starboard"
        is_deflector = name == side
        offset = abs(place - pairs - 0.5) * 100 - (58 if is_deflector else 6)
        error = place * 37 % 41 - 20
        ropes.append({
            "name": f"line to {name}", "from": side + (" quarter" if is_deflector else " stern"),
            "to": name, "cable": "tow rope" if is_deflector else "lead-in",
            "length_m": round(math.hypot(offset, setback)) + error,
            "drum": {"mark_m": 1, "capacity_m": 2 * setback + 100 * pairs},
        })
        if place > 0:
            ropes.append({
                "name": f"spreader to {name}", "from": row[place - 1], "to": name,
                "cable": "spreader", "length_m": 60 if place in (1, count + 1) else 102,
            })

    return {
        "speed_knots": 4.5, "cross_current_knots": 0.3, "spacing_m": 100, "spacing_tolerance_m": 1,
        "cables": {
            "tow rope": cable(32, 1.2, 0.02, 40000 * strong, 120 * strong),
            "lead-in": cable(40, 0.6, 0.015, 50000, 120),
            "spreader": cable(18, 1.2, 0.02, 12000 * strong, 50 * strong),
            "streamer": cable(60, 1.2, 0.006, 3000, 40),
        },
        "tow_points": [
            {"name": f"{side} {name}", "starboard_m": sign * metres}
            for side, sign in (("port", -1), ("starboard", 1))
            for name, metres in (("quarter", 18), ("stern", 6))
        ],
        "deflectors": [
            dict(name=side, side=side, area_m2=1.4 * pairs * pairs + 4, lift=1.5, drag=0.375)
            for side in ("port", "starboard")
        ],
        "streamers": [dict(name=name, cable="streamer", length_m=4000) for name in row[1:-1]],
        "ropes": ropes,
    }


def run(rig, *options, exit_code=0):
    done = subprocess.run([os.environ["PROGRAM"], "-", *options], input=json.dumps(rig),
                          capture_output=True, text=True)
    assert done.returncode == exit_code, done.stdout + done.stderr
    return done.stdout


def timed_report(rig, exit_code=0):
    start = time.monotonic()
    report = run(rig, exit_code=exit_code)
    return report, time.monotonic() - start


def adjusted(rig, *options, exit_code=0):
    return json.loads(run(rig, *options, "--print", "rig", exit_code=exit_code))


# Only the text is kept, so that no check can change another's rig.
@functools.cache
def even_rig_text():
    return run(make_rig(LARGEST), "--print", "rig")


def even_rig():
    return json.loads(even_rig_text())


def lengths_of(rig):
    return [rope["length_m"] for rope in rig["ropes"]]


def winched_ropes(rig):
    return [rope for rope in rig["ropes"] if "drum" in rope]


def with_77_points(rig, tolerance):
    return rig | {"envelope": dict(speed_knots=[4.2, 4.8], cross_current_knots=[-0.5, 0.5],
                                   spacing_tolerance_m=tolerance)}


def check_only_winches_move_and_stay_on_their_marks():
    for before, after in zip(make_rig(LARGEST)["ropes"], even_rig()["ropes"]):
        if "drum" in before:
            assert after["length_m"] % 1 == 0
            assert 0 < after["length_m"] <= before["drum"]["capacity_m"]
        else:
            assert after["length_m"] == before["length_m"]


def check_every_gap_is_even_once_adjusted():
    report = run(even_rig(), "--keep-lengths")
    streamers = {streamer["name"] for streamer in make_rig(LARGEST)["streamers"]}
    rows = [line.split() for line in report.splitlines() if line.split(" ")[0] in streamers]
    assert len(rows) == LARGEST and all(abs(float(row[3]) - 100) <= 1 for row in rows[1:]), report
    assert "Approved speeds: none" not in report, report


def check_the_plan_draws_every_line():
    plan = run(even_rig(), "--print", "plan")
    assert plan.count("<polyline") == len(make_rig(LARGEST)["ropes"]) + LARGEST


# The rig has one move of under 5 m, and can't be untangled without it.
def check_no_winch_moves_if_skipping_would_leave_a_tangle():
    given = make_rig(LARGEST)
    assert lengths_of(adjusted(given, "--least-move", "5", exit_code=1)) == lengths_of(given)


def check_just_the_small_moves_are_skipped():
    given = even_rig()
    given["ropes"][0]["length_m"] += 6

    def moves(*options):
        final = adjusted(given, *options)
        return [after - before for before, after in zip(lengths_of(given), lengths_of(final))]

    chosen, made = moves(), moves("--least-move", "3")
    assert chosen != made == [move if abs(move) >= 3 else 0 for move in chosen], (chosen, made)


# Every third drum is stopped 2.5 m short of the usual answer.
def check_other_winches_make_up_for_least_lengths():
    given = make_rig(LARGEST)
    for rope, usual in zip(winched_ropes(given)[::3], winched_ropes(even_rig())[::3]):
        rope["drum"]["least_m"] = usual["length_m"] + 2.5
        rope["length_m"] = max(rope["length_m"], usual["length_m"] + 3)
    for rope in winched_ropes(adjusted(given)):
        assert rope["drum"].get("least_m", 1) <= rope["length_m"] <= rope["drum"]["capacity_m"]


# The even settings are all far away.
def check_fully_paid_out_rigs_are_made_even():
    for count in (12, LARGEST):
        given = make_rig(count)
        for rope in winched_ropes(given):
            rope["length_m"] = rope["drum"]["capacity_m"]
        assert "Spacing: even" in run(given)


# No setting is as even as this, so every search has its turn.
def check_six_streamers_get_through_every_search_in_10_seconds():
    report, seconds = timed_report(make_rig(6) | {"spacing_tolerance_m": 0.0001}, exit_code=1)
    assert "Spacing: UNEVEN" in report, report
    assert seconds < 10, seconds


# The lengths that suit 4.5 knots overload a rope at 4.8, so others have to be found.
def check_an_envelope_is_covered_in_30_seconds():
    report, seconds = timed_report(with_77_points(even_rig(), tolerance=2))
    assert seconds < 30, seconds
    assert "and the envelope fails at" in report, report
    assert report.endswith("The envelope holds at 77 of 77 points.\n"), report


# No setting is as even as this, so every stage of the search has its turn. It takes up to half of
# the 30 seconds, so its time is printed, but left unchecked in case the machine is busy.
def check_an_envelope_that_cannot_be_even_is_still_approved():
    given = with_77_points(make_rig(LARGEST) | {"spacing_tolerance_m": 0.01}, tolerance=0.01)
    report = run(given, exit_code=1)
    assert report.endswith("0 not approved, and 77 uneven.\n"), report


def main():
    for name, check in globals().items():
        if name.startswith("check_"):
            start = time.monotonic()
            check()
            print(f"{name} passed in {time.monotonic() - start:.1f} s.")


if __name__ == "__main__":
    main()
