// Skipping small moves, by `--least-move`.
import json
import server/scenarios { CommandResult, run_command }
import ../description { Description, EnvelopeEntry }
import ../samples { even_lengths, six_streamers, tangled_lengths, usual_lengths }
import ../winch { Length, Metres }
import ./harness { read_metres, rows_for, run_as_given, with_tool }

type Offset = Int where -10 <= it <= 10  // This is in steps of 2 m.
type HalfMetres = Int where 1 <= it <= 60

// Where a rig with no envelope comes in the owner's order, going by its report. Less is better.
fn rank(described: Description) -> (Bool, F64) {
  stdout = run_as_given(described).stdout
  error = stdout.lines().filter_map(line => (try line.strip_prefix("Spacing: ")).words().get(3))
  (not stdout.starts_with("Approved"), error.first()?.to_float() else F64.infinity())
}

test "a winch with a small move stays at its mark, and is named" with scenarios {
  expected = """
      As given, a gap is 3.14 m out. The rest of this report is for these new lengths.

      Winch          From mark  To mark  Pay out m
      port tow             240      245         10
      lead-in 1            460      449        -11
      lead-in 2            420      428          8
      lead-in 3            400      394         -6
      lead-in 4            400      400          0
      lead-in 5            420      429          9
      lead-in 6            460      450        -10
      starboard tow        240      245         10

      Skipped, as under 6 m: lead-in 4

      Approved at 4.5 knots with a cross current of 0.3 to starboard.

      Rope            Marks  Length m  Least kN  Most kN  Load
      port tow          245       490      26.3     27.8   19%
      lead-in 1         449       449      42.9     44.6   50%
      lead-in 2         428       428      24.5     26.5   29%
      lead-in 3         394       394      23.9     25.9   29%
      lead-in 4         400       400      23.8     25.8   29%
      lead-in 5         429       429      24.7     26.7   30%
      lead-in 6         450       450      43.1     44.7   50%
      starboard tow     245       490      26.2     27.7   18%
      port spur       fixed        60      39.5     39.5   56%
      spreader 1-2    fixed       104      13.1     13.1   19%
      spreader 2-3    fixed       108       3.8      3.8    5%
      spreader 4-5    fixed       108       3.7      3.7    5%
      spreader 5-6    fixed       104      13.0     13.0   19%
      starboard spur  fixed        60      39.5     39.5   56%

      Position             Aft m  Starboard m   Gap m  Most kN  Load
      S1                   392.3       -223.6             20.1   45%
      S2                   411.9       -122.0  100.05     20.1   45%
      S3                   393.8        -23.8   99.18     20.1   45%
      S4                   393.9         77.0  100.58     20.1   45%
      S5                   393.7        176.4   99.18     20.1   45%
      S6                   360.7        274.4  100.03     20.1   45%
      port deflector       403.7       -282.7
      starboard deflector  364.4        334.5

      Spacing: even, up to 0.82 m from 100 m, where 1 m is allowed
      Towing force: 231.8 kN aft, and 15.6 kN to starboard

      Speeds tried: each 0.1 up to 6.5 knots
      Approved speeds: 2.9 to 5.9 knots
      With even spacing too: 2.9 to 5.9 knots

      """
  input = json.encode(six_streamers(top_speed_knots: 6.5))
  with_tool(() => {
    expect run_command("- --least-move 6", input: input)
      == CommandResult { exit_code: 0, stdout: expected }
  })
}

test "skipping moves may leave the spacing uneven" with scenarios {
  expected = """
      As given, a gap is 3.14 m out. The rest of this report is for these new lengths.

      Winch          From mark  To mark  Pay out m
      port tow             240      245         10
      lead-in 1            460      449        -11
      lead-in 2            420      420          0
      lead-in 3            400      400          0
      lead-in 4            400      400          0
      lead-in 5            420      429          9
      lead-in 6            460      450        -10
      starboard tow        240      245         10

      Skipped, as under 8.5 m: lead-in 2, lead-in 3, lead-in 4

      Approved at 4.5 knots with a cross current of 0.3 to starboard.

      Rope            Marks  Length m  Least kN  Most kN  Load
      port tow          245       490      26.4     27.9   19%
      lead-in 1         449       449      42.0     43.6   48%
      lead-in 2         420       420      26.0     27.9   31%
      lead-in 3         400       400      23.5     25.6   28%
      lead-in 4         400       400      23.8     25.8   29%
      lead-in 5         429       429      24.7     26.7   30%
      lead-in 6         450       450      43.1     44.7   50%
      starboard tow     245       490      26.2     27.7   18%
      port spur       fixed        60      39.4     39.4   56%
      spreader 1-2    fixed       104      13.0     13.1   19%
      spreader 2-3    fixed       108       3.5      3.5    5%
      spreader 4-5    fixed       108       3.7      3.7    5%
      spreader 5-6    fixed       104      13.0     13.0   19%
      starboard spur  fixed        60      39.5     39.5   56%

      Position             Aft m  Starboard m   Gap m  Most kN  Load
      S1                   392.0       -224.2             20.1   45%
      S2                   403.8       -121.4  101.71     20.1   45%
      S3                   399.8        -23.1   98.42     20.1   45%
      S4                   393.9         77.0  100.20     20.1   45%
      S5                   393.7        176.4   99.18     20.1   45%
      S6                   360.7        274.4  100.03     20.1   45%
      port deflector       403.3       -283.3
      starboard deflector  364.4        334.5

      Spacing: UNEVEN, up to 1.71 m from 100 m, where 1 m is allowed
      Towing force: 232.1 kN aft, and 15.5 kN to starboard

      Speeds tried: each 0.1 up to 6.5 knots
      Approved speeds: 3.0 to 6.0 knots
      With even spacing too: none

      """
  input = json.encode(six_streamers(top_speed_knots: 6.5))
  with_tool(() => {
    expect run_command("- --least-move 8.50", input: input)
      == CommandResult { exit_code: 1, stdout: expected }
  })
}

test "if every move is small, the report is for the given lengths" with scenarios {
  expected = """
      No move is as much as 12 m.

      Approved at 4.5 knots with a cross current of 0.3 to starboard.

      Rope            Marks  Length m  Least kN  Most kN  Load
      port tow          240       480      39.1     40.5   27%
      lead-in 1         460       460      27.7     29.4   33%
      lead-in 2         420       420      27.4     29.3   33%
      lead-in 3         400       400      23.5     25.6   28%
      lead-in 4         400       400      23.5     25.6   28%
      lead-in 5         420       420      27.4     29.4   33%
      lead-in 6         460       460      28.3     30.1   33%
      starboard tow     240       480      38.4     39.9   27%
      port spur       fixed        60      32.1     32.1   46%
      spreader 1-2    fixed       104      13.6     13.6   19%
      spreader 2-3    fixed       108       3.4      3.5    5%
      spreader 4-5    fixed       108       3.4      3.5    5%
      spreader 5-6    fixed       104      13.6     13.6   19%
      starboard spur  fixed        60      32.4     32.4   46%

      Position             Aft m  Starboard m   Gap m  Most kN  Load
      S1                   403.2       -224.3             20.1   45%
      S2                   404.0       -120.9  103.13     20.1   45%
      S3                   399.8        -22.6   98.32     20.1   45%
      S4                   394.1         75.5   98.25     20.1   45%
      S5                   385.2        173.4   98.29     20.1   45%
      S6                   370.8        275.8  103.14     20.1   45%
      port deflector       395.9       -284.0
      starboard deflector  356.9        334.3

      Spacing: UNEVEN, up to 3.14 m from 100 m, where 1 m is allowed
      Towing force: 231.7 kN aft, and 15.4 kN to starboard

      Speeds tried: each 0.1 up to 6.5 knots
      Approved speeds: 3.0 to 6.5 knots
      With even spacing too: none

      """
  input = json.encode(six_streamers(top_speed_knots: 6.5))
  with_tool(() => {
    expect run_command("- --least-move 12", input: input)
      == CommandResult { exit_code: 1, stdout: expected }
  })
}

test "a move of exactly the least is made, and a rig that then works has none to skip"
    with scenarios {
  changes = """
      As given, a gap is 3.14 m out. The rest of this report is for these new lengths.

      Winch          From mark  To mark  Pay out m
      port tow             240      245         10
      lead-in 1            460      449        -11
      lead-in 2            420      428          8
      lead-in 3            400      394         -6
      lead-in 4            400      395         -5
      lead-in 5            420      429          9
      lead-in 6            460      450        -10
      starboard tow        240      245         10


      """
  rest = """
      Approved at 4.5 knots with a cross current of 0.3 to starboard.

      Rope            Marks  Length m  Least kN  Most kN  Load
      port tow          245       490      26.3     27.8   19%
      lead-in 1         449       449      42.9     44.6   50%
      lead-in 2         428       428      24.5     26.5   29%
      lead-in 3         394       394      23.9     25.9   29%
      lead-in 4         395       395      23.9     25.9   29%
      lead-in 5         429       429      24.5     26.5   29%
      lead-in 6         450       450      43.1     44.7   50%
      starboard tow     245       490      26.2     27.7   18%
      port spur       fixed        60      39.5     39.5   56%
      spreader 1-2    fixed       104      13.1     13.1   19%
      spreader 2-3    fixed       108       3.8      3.8    5%
      spreader 4-5    fixed       108       3.8      3.8    5%
      spreader 5-6    fixed       104      13.1     13.1   19%
      starboard spur  fixed        60      39.6     39.6   57%

      Position             Aft m  Starboard m   Gap m  Most kN  Load
      S1                   392.3       -223.6             20.1   45%
      S2                   411.9       -122.0  100.05     20.1   45%
      S3                   393.8        -23.8   99.18     20.1   45%
      S4                   388.9         76.2  100.16     20.1   45%
      S5                   393.8        176.0   99.20     20.1   45%
      S6                   361.0        274.1  100.07     20.1   45%
      port deflector       403.7       -282.7
      starboard deflector  364.7        334.1

      Spacing: even, up to 0.82 m from 100 m, where 1 m is allowed
      Towing force: 231.8 kN aft, and 15.4 kN to starboard

      Speeds tried: each 0.1 up to 6.5 knots
      Approved speeds: 2.9 to 5.9 knots
      With even spacing too: 2.9 to 5.9 knots

      """
  input = json.encode(six_streamers(top_speed_knots: 6.5))
  with_tool(() => {
    expect run_command("- --least-move 5", input: input)
      == CommandResult { exit_code: 0, stdout: changes + rest }
    even = json.encode(six_streamers(even_lengths, top_speed_knots: 6.5))
    expect run_command("- --least-move 3", input: even)
      == CommandResult { exit_code: 0, stdout: "The lengths needn't change.\n\n" + rest }
  })
}

test "a winch that wouldn't have moved anyway isn't named as skipped" with scenarios {
  input = json.encode(six_streamers([480, 460, 420, 400, 395, 429, 460, 480]))
  with_tool(() => {
    stdout = run_command("- --least-move 7", input: input).stdout
    expect rows_for("lead-in 4", run_command("-", input: input).stdout)[0] == ["395", "395", "0"]
    expect stdout.contains("\n\nSkipped, as under 7 m: lead-in 3\n\n")
  })
}

test "the envelope is judged for the lengths that skipping leaves" with scenarios {
  envelope = EnvelopeEntry { speed_knots: (4.3, 4.7), cross_current_knots: (-0.2, 0.2) }
  described = six_streamers(top_speed_knots: 6.5, envelope: envelope)
  expected = """
      As given, a gap is 3.14 m out, and the envelope fails at 25 of 25 points. The rest of this report is for these new lengths.

      Winch          From mark  To mark  Pay out m
      port tow             240      245         10
      lead-in 1            460      449        -11
      lead-in 2            420      428          8
      lead-in 3            400      400          0
      lead-in 4            400      400          0
      lead-in 5            420      429          9
      lead-in 6            460      450        -10
      starboard tow        240      245         10

      Skipped, as under 6.5 m: lead-in 3, lead-in 4

      Approved at 4.5 knots with a cross current of 0.3 to starboard.

      Rope            Marks  Length m  Least kN  Most kN  Load
      port tow          245       490      26.4     27.9   19%
      lead-in 1         449       449      42.9     44.5   49%
      lead-in 2         428       428      24.7     26.7   30%
      lead-in 3         400       400      23.7     25.8   29%
      lead-in 4         400       400      23.8     25.8   29%
      lead-in 5         429       429      24.7     26.7   30%
      lead-in 6         450       450      43.1     44.7   50%
      starboard tow     245       490      26.2     27.7   18%
      port spur       fixed        60      39.4     39.4   56%
      spreader 1-2    fixed       104      12.9     13.0   19%
      spreader 2-3    fixed       108       3.6      3.7    5%
      spreader 4-5    fixed       108       3.7      3.7    5%
      spreader 5-6    fixed       104      13.0     13.0   19%
      starboard spur  fixed        60      39.5     39.5   56%

      Position             Aft m  Starboard m   Gap m  Most kN  Load
      S1                   392.1       -224.1             20.1   45%
      S2                   411.8       -122.5  100.01     20.1   45%
      S3                   399.8        -24.0   99.14     20.1   45%
      S4                   393.9         77.0  101.11     20.1   45%
      S5                   393.7        176.4   99.18     20.1   45%
      S6                   360.7        274.4  100.03     20.1   45%
      port deflector       403.4       -283.2
      starboard deflector  364.4        334.5

      Spacing: UNEVEN, up to 1.11 m from 100 m, where 1 m is allowed
      Towing force: 231.9 kN aft, and 15.4 kN to starboard

      Speeds tried: each 0.1 up to 6.5 knots
      Approved speeds: 2.9 to 6.0 knots
      With even spacing too: none

      Envelope, where spacing may be 1 m out:
      Current          Approved  Even too  Gap out m  Most load
      -0.2     4.3 to 4.7 knots      none       1.13        62%
      -0.1     4.3 to 4.7 knots      none       1.15        62%
      0.0      4.3 to 4.7 knots      none       1.15        62%
      0.1      4.3 to 4.7 knots      none       1.15        61%
      0.2      4.3 to 4.7 knots      none       1.13        61%

      The envelope FAILS at 25 of 25 points: 0 not approved, and 25 uneven.

      """
  with_tool(() => {
    expect run_command("- --least-move 6.5", input: json.encode(described))
      == CommandResult { exit_code: 1, stdout: expected }
  })
}

test "the printed rig has the lengths that skipping leaves, and not the option" with scenarios {
  expected =
    json.pretty(json.encode(six_streamers([490, 449, 428, 394, 400, 429, 450, 490]))) + "\n"
  with_tool(() => {
    expect run_command("six.json --least-move 6 --print rig")
      == CommandResult { exit_code: 0, stdout: expected }
  })
}

test "a least move changes nothing if the lengths are kept, or no better ones are found"
    with scenarios {
  set_time_limit(120s)
  options = each("--keep-lengths", "--speed 8")
  output = each("report", "plan", "rig")
  with_tool(() => {
    expect run_command("six.json {options} --print {output} --least-move 6")
      == run_command("six.json {options} --print {output}")
  })
}

test "says so if the large moves alone would leave the rig worse" with scenarios {
  input = json.encode(six_streamers([460, 472, 414, 408, 410, 434, 454, 482]))
  why = "No winch is moved, since skipping these moves, as under 6 m, would leave the rig worse than as given: lead-in 5, lead-in 6\n\n"
  with_tool(() => {
    as_given = run_command("- --keep-lengths", input: input).stdout
    expect as_given.starts_with("Approved")
    expect run_command("- --least-move 6", input: input)
      == CommandResult { exit_code: 1, stdout: why + as_given }
  })
}

test "the report is for the given lengths if the large moves alone would leave the rig worse"
    with scenarios {
  expected = """
      No winch is moved, since skipping these moves, as under 6 m, would leave the rig worse than as given: lead-in 4, lead-in 5, lead-in 6

      Approved at 4.5 knots with a cross current of 0.3 to starboard.

      Rope            Marks  Length m  Least kN  Most kN  Load
      port tow          229       458      52.2     53.5   36%
      lead-in 1         474       474      11.9     13.7   15%
      lead-in 2         412       412      29.8     31.7   35%
      lead-in 3         408       408      23.1     25.2   28%
      lead-in 4         408       408      23.7     25.8   29%
      lead-in 5         434       434      24.6     26.6   30%
      lead-in 6         454       454      35.2     36.9   41%
      starboard tow     241       482      34.2     35.7   24%
      port spur       fixed        60      29.9     30.0   43%
      spreader 1-2    fixed       104      14.4     14.4   21%
      spreader 2-3    fixed       108       3.2      3.2    5%
      spreader 4-5    fixed       108       3.6      3.6    5%
      spreader 5-6    fixed       104      12.8     12.8   18%
      starboard spur  fixed        60      34.4     34.4   49%

      Position             Aft m  Starboard m   Gap m  Most kN  Load
      S1                   411.1       -222.8             20.1   45%
      S2                   395.9       -120.4  103.17     20.1   45%
      S3                   407.8        -23.3   96.05     20.1   45%
      S4                   401.7         78.3  101.79     20.1   45%
      S5                   398.7        177.4   99.08     20.1   45%
      S6                   364.7        275.1   99.73     20.1   45%
      port deflector       378.8       -273.5
      starboard deflector  357.7        334.8

      Spacing: UNEVEN, up to 3.95 m from 100 m, where 1 m is allowed
      Towing force: 230.2 kN aft, and 14.8 kN to starboard

      Speeds tried: each 0.1 up to 10.0 knots
      Approved speeds: 3.1 to 6.4 knots
      With even spacing too: none

      """
  input = json.encode(six_streamers([458, 474, 412, 408, 408, 434, 454, 482]))
  with_tool(() => {
    expect run_command("- --least-move 6", input: input)
      == CommandResult { exit_code: 1, stdout: expected }
  })
}

test "no winch moves if the large moves alone would leave the rig unapproved" with scenarios {
  expected = """
      No winch is moved, since skipping these moves, as under 23 m, would leave the rig unapproved: port tow, lead-in 4, lead-in 5, lead-in 6, starboard tow

      REJECTED at 4.5 knots with a cross current of 0.3 to starboard:
      - lead-in 6 crosses starboard tow

      Speeds tried: each 0.1 up to 10.0 knots
      Approved speeds: none
      With even spacing too: none

      """
  described = six_streamers(tangled_lengths)
  with_tool(() => {
    expect run_command("- --least-move 23", input: json.encode(described))
      == CommandResult { exit_code: 1, stdout: expected }
  })
}

test "a tangled rig gets its large moves if they leave it approved" with scenarios {
  expected = """
      As given, the lines are tangled. The rest of this report is for these new lengths.

      Winch          From mark  To mark  Pay out m
      port tow             245      245          0
      lead-in 1            480      457        -23
      lead-in 2            424      386        -38
      lead-in 3            392      350        -42
      lead-in 4            386      386          0
      lead-in 5            430      430          0
      lead-in 6            440      459         19
      starboard tow        242      242          0

      Skipped, as under 19 m: port tow, lead-in 4, lead-in 5, starboard tow

      Approved at 4.5 knots with a cross current of 0.3 to starboard.

      Rope            Marks  Length m  Least kN  Most kN  Load
      port tow          245       490      30.0     31.5   21%
      lead-in 1         457       457      28.6     30.4   34%
      lead-in 2         386       386      33.4     35.2   39%
      lead-in 3         350       350      23.9     25.7   29%
      lead-in 4         386       386      24.2     26.2   29%
      lead-in 5         430       430      25.2     27.2   30%
      lead-in 6         459       459      32.4     34.1   38%
      starboard tow     242       484      35.5     37.0   25%
      port spur       fixed        60      37.4     37.4   53%
      spreader 1-2    fixed       104      18.5     18.5   26%
      spreader 2-3    fixed       108       3.8      3.9    6%
      spreader 4-5    fixed       108       4.0      4.0    6%
      spreader 5-6    fixed       104      13.5     13.6   19%
      starboard spur  fixed        60      33.9     33.9   48%

      Position             Aft m  Starboard m   Gap m  Most kN  Load
      S1                   402.6       -219.6             20.1   45%
      S2                   368.4       -121.5  100.11     20.1   45%
      S3                   349.8        -23.1   99.44     20.1   45%
      S4                   380.0         74.9   95.80     20.1   45%
      S5                   395.5        174.7   98.56     20.1   45%
      S6                   370.6        275.1  101.85     20.1   45%
      port deflector       408.3       -279.5
      starboard deflector  361.1        334.5

      Spacing: UNEVEN, up to 4.20 m from 100 m, where 1 m is allowed
      Towing force: 230.4 kN aft, and 17.3 kN to starboard

      Speeds tried: each 0.1 up to 10.0 knots
      Approved speeds: 2.8 to 6.1 knots
      With even spacing too: none

      """
  described = six_streamers(tangled_lengths)
  with_tool(() => {
    expect run_command("- --least-move 19", input: json.encode(described))
      == CommandResult { exit_code: 1, stdout: expected }
  })
}

test "all that's printed is for the large moves alone, or for none if they'd do harm" (
  offsets: [Offset; 8],
  halves: HalfMetres,
) with scenarios {
  set_time_limit(120s)
  var given = six_streamers(top_speed_knots: 0.1)
  for at, offset in offsets {
    given.ropes[at].length_m = Metres.units((usual_lengths[at] + 2 * offset) * 1000)
  }

  (input, least) = (json.encode(given), Metres.units(500 * halves))
  with_tool(() => {
    var spared = Description.read(run_command("- --print rig", input: input).stdout)
    for at, edit rope in spared.ropes {
      length = given.ropes[at].length_m
      if length - least < rope.length_m < length + least { rope.length_m = length }
    }

    printed = run_command("- --least-move {least} --print rig", input: input)
    final = Description.read(printed.stdout)
    expect rank(final) <= rank(given)
    (is_unapproved, _) = rank(spared)
    expect if is_unapproved {
      final == given
    } else {
      final == spared or (final == given and rank(spared) >= rank(given))
    }

    report = run_command("- --least-move {least}", input: input)
    kept = run_as_given(final)
    expect report.stdout.ends_with("\n\n" + kept.stdout)
    expect report.exit_code == kept.exit_code and printed.exit_code == kept.exit_code
    expect run_command("- --least-move {least} --print plan", input: input)
      == run_command("- --keep-lengths --print plan", input: printed.stdout)

    changes = report.stdout.trim_suffix(kept.stdout)
    for at, rope in final.ropes[..8] {
      drum = rope.drum else panic("it has a drum")
      rows = rows_for(rope.name, changes)
      expect rows.size == if final == given { 0 } else { 1 }
      for row in rows {
        expect drum.mark_m * (row[0].to_int() else -1) == given.ropes[at].length_m
        expect drum.mark_m * (row[1].to_int() else -1) == rope.length_m
        expect read_metres(row[2]) == rope.length_m - given.ropes[at].length_m
      }
    }
  })
}
