// What's refused, with exit code 2.
import json
import server/scenarios { CommandResult, run_command }
import ../description { EnvelopeEntry }
import ../samples { even_lengths, example_text, six_streamers }
import ./harness { with_tool }

test "bad input ends with 2" with scenarios {
  with_tool(() => {
    expect run_command("x")
      == CommandResult { exit_code: 2, stderr: "spread: \"x\": no such file or folder\n" }
    expect run_command("-", input: example_text.replace("480", "481")) == CommandResult {
      exit_code: 2,
      stderr: "spread: the length of port tow isn't a whole number of marks\n",
    }

    for option in ["--speed 0", "--speed inf", "--current nan"] {
      expect run_command("rig.json --keep-lengths {option}").exit_code == 2
    }
  })
}

test "a cable whose limits mean nothing is refused by name" with scenarios {
  (before, after, message) = each(
    (
      `"min_tension_kn": 1.5`,
      `"min_tension_kn": 0.009`,
      "the minimum tension of spreader has to be at least 0.01 kN",
    ),
    (
      `"working_load_kn": 90`,
      `"working_load_kn": 1e308`,
      "the working load of lead-in can't be over 1,000,000 kN",
    ),
  )
  with_tool(() => {
    expect run_command("- --keep-lengths", input: example_text.replace(before, after))
      == CommandResult { exit_code: 2, stderr: "spread: {message}\n" }
  })
}

test "a length under its drum's least is refused, whether or not it's to be kept" with scenarios {
  var described = samples.two_streamers()
  described.ropes[1].length_m = 310
  with_tool(() => {
    expect run_command(each("-", "- --keep-lengths"), input: json.encode(described))
      == CommandResult {
        exit_code: 2,
        stderr: "spread: the length of lead-in 1 is less than its drum's least_m\n",
      }
  })
}

test "an envelope that's off the tenths, or has too many points, ends with 2" with scenarios {
  wide = EnvelopeEntry { speed_knots: (1, 7), cross_current_knots: (-0.8, 0.8) }
  usual = EnvelopeEntry { speed_knots: (4.2, 4.8), cross_current_knots: (-0.5, 0.5) }
  off_tenths = json.encode(six_streamers(even_lengths, envelope: usual)).replace("[4.2,", "[4.25,")
  with_tool(() => {
    expect run_command("- --keep-lengths", input: off_tenths) == CommandResult {
      exit_code: 2,
      stderr: "spread: \"envelope.speed_knots[0]\": must have at most 1 digits after the point\n",
    }

    expect run_command("-", input: json.encode(six_streamers(even_lengths, envelope: wide)))
      == CommandResult {
        exit_code: 2,
        stderr: "spread: the envelope can't have over 1,000 points\n",
      }
  })
}

test "a least move has to be more than 0, with at most three decimal places" with scenarios {
  metres = each("0", "0.000", "-1", "0.0001", "1.2345", "nan", "inf", "5m", "")
  options = each("", "--keep-lengths")
  with_tool(() => {
    result = run_command("six.json {options} --least-move={metres}")
    expect result.exit_code == 2 and result.stdout == "" and result.stderr.contains("--least-move")
  })
}
