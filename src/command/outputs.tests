// The exit code, the plan and the printed rig.
import json
import server/scenarios { run_command }
import ../description { Description, Drum, EnvelopeEntry, Knots, Positive }
import ../samples { even_lengths, example_text, six_streamers }
import ./harness { with_tool }

test "the exit code is 0 only if the speed is approved and the spacing is even" with scenarios {
  lenient = example_text.replace(`"spacing_tolerance_m": 1`, `"spacing_tolerance_m": 125`)
  with_tool(() => {
    expect run_command("- --keep-lengths", input: lenient).exit_code == 0
    expect run_command("- --keep-lengths --speed 8", input: lenient).exit_code == 1
  })
}

test "the exit code is the same whatever is printed" with scenarios {
  output = each("report", "plan", "rig")
  (speed, exit_code) = each((4.1, 0), (4.2, 1), (1.3, 1))  // Even, uneven, and even but slack.
  input = json.encode(samples.closed_spread([410, 370, 360, 360, 370, 410], 0.5))
  with_tool(() => {
    result = run_command("- --keep-lengths --speed {speed} --print {output}", input: input)
    expect result.exit_code == exit_code
  })
}

test "the exit code is 0 only if the envelope and the ship's own both hold, whatever is printed"
    with scenarios {
  output = each("report", "plan", "rig")
  (lowest, own_current, exit_code, place) = each(
    (Knots(-0.3), 0.3, 0, ""),
    (-0.3, -1.2, 1, ""),                         // Lines cross at the ship's own.
    (-0.4, 0.3, 1, " throughout its envelope"),  // One point is uneven,
    (-0.6, 0.3, 1, " throughout its envelope"),  // and at one, lines cross.
  )
  envelope = EnvelopeEntry { speed_knots: (3.6, 3.6), cross_current_knots: (lowest, -0.3) }
  var described = six_streamers(even_lengths, top_speed_knots: 3.6, envelope: envelope)
  described.spacing_tolerance_m = 0.84
  warning = "spread: this rig isn't approved with even spacing{place}, and the report says why\n"
  with_tool(() => {
    command = "- --keep-lengths --current {own_current} --print {output}"
    result = run_command(command, input: json.encode(described))
    expect result.exit_code == exit_code
    expect result.stderr == if exit_code == 0 or output == "report" { "" } else { warning }
  })
}

test "prints a plan in place of the report" with scenarios {
  with_tool(() => {
    drawing = run_command("rig.json --keep-lengths --print plan").stdout
    expect drawing.starts_with("<svg") and drawing.ends_with("</svg>\n")
  })
}

test "printing a rig that doesn't work comes with a warning" with scenarios {
  with_tool(() => {
    result = run_command("rig.json --keep-lengths --print rig")
    expect result.exit_code == 1
    expect result.stderr
      == "spread: this rig isn't approved with even spacing, and the report says why\n"
    expect Description.read(result.stdout) == Description.read(example_text)
  })
}

test "prints the adjusted rig, which then gives the same report as it stands" with scenarios {
  with_tool(() => {
    adjusted = run_command("six.json --current -0.5 --print rig")
    expect adjusted.exit_code == 0 and adjusted.stderr == ""
    again = run_command("- --keep-lengths", input: adjusted.stdout)
    expect again.exit_code == 0
    expect again.stdout.starts_with("Approved at 4.5 knots with a cross current of 0.5 to port.")
    expect run_command("six.json --current -0.5").stdout.ends_with(again.stdout)
  })
}

test "the printed rig has a least length only where one was given" with scenarios {
  var described = samples.two_streamers()
  described.ropes[2].drum = Drum { mark_m: 4, capacity_m: 400 }
  with_tool(() => {
    printed = run_command("- --print rig", input: json.encode(described)).stdout
    expect printed.count("least_m") == 1 and printed.contains(`"least_m": 312.000`)
  })
}

test "the printed rig keeps its envelope, with a tolerance only if one was given" with scenarios {
  (spacing_tolerance_m, count) = each((none, 1), (some(Positive(2.0)), 2))
  envelope = EnvelopeEntry {
    speed_knots: (4.2, 4.8),
    cross_current_knots: (-0.3, 0.3),
    spacing_tolerance_m,
  }

  described = six_streamers(even_lengths, envelope: envelope)
  input = json.encode(described)
  with_tool(() => {
    printed = run_command("- --print rig --speed 5 --current 0.4", input: input).stdout
    expect Description.read(printed)
      == Description { ..described, speed_knots: 5.0, cross_current_knots: 0.4 }
    expect printed.count("spacing_tolerance_m") == count
  })
}
