// The report on a rig as it's given: its figures, then slack and overloaded lines, then crossings.
import server/scenarios { CommandResult, run_command }
import ../description {
  CableEntry, Description, Drum, Junction, Positive, RopeEntry, StreamerEntry, TowPoint,
}
import ../samples { example_text }
import ../winch { Length }
import ./harness { run_as_given, with_tool }

// The example, with a rope of 105 m between two places on the ship that are 100 m apart along the
// flow, and 1 m across it. It folds back on itself, with less than 10 N at the tip.
fn with_hairpin(min_tension_kn: Positive) -> Description {
  var described = Description.read(example_text)
  described.cross_current_knots = 0.0
  described.cables["limp"] = CableEntry { ..described.cables["tow rope"], min_tension_kn }
  described.tow_points.push(TowPoint { name: "bow", starboard_m: -18.0, aft_m: -200.0 })
  described.tow_points.push(TowPoint { name: "waist", starboard_m: -19.0, aft_m: -100.0 })
  described.ropes.push(RopeEntry {
    name: "hairpin",
    from: "bow",
    to: "waist",
    cable: "limp",
    length_m: 105,
  })

  described
}

test "reports the tensions, the spacing and the towing force" with scenarios {
  expected = """
      Approved at 4.5 knots with a cross current of 0.3 to starboard.

      Rope            Marks  Length m  Least kN  Most kN  Load
      port tow          240       480      19.2     21.0   18%
      lead-in 1         440       440      27.3     29.1   32%
      lead-in 2         420       420      17.7     19.7   22%
      lead-in 3         420       420      17.7     19.7   22%
      lead-in 4         440       440      27.7     29.5   33%
      starboard tow     240       480      18.7     20.6   17%
      port spur       fixed        60      20.4     20.4   41%
      spreader 1-2    fixed       102       5.6      5.6   11%
      spreader 3-4    fixed       102       5.6      5.6   11%
      starboard spur  fixed        60      20.7     20.7   41%

      Position             Aft m  Starboard m   Gap m  Most kN  Load
      S1                   403.4       -180.0             13.9   35%
      S2                   412.9        -82.7   96.51     13.9   35%
      S3                   399.2        136.7  219.80     13.9   35%
      S4                   376.9        231.9   96.51     13.9   35%
      port deflector       414.9       -239.0
      starboard deflector  381.6        291.8

      Spacing: UNEVEN, up to 119.80 m from 100 m, where 1 m is allowed
      Towing force: 132.4 kN aft, and 8.8 kN to starboard

      Speeds tried: each 0.1 up to 10.0 knots
      Approved speeds: 2.4 to 7.0 knots
      With even spacing too: none

      """
  with_tool(() => {
    expect run_command("rig.json --keep-lengths")
      == CommandResult { exit_code: 1, stdout: expected }
    expect run_command("- --keep-lengths", input: example_text).stdout == expected
  })
}

test "unlike streamers each get their own tension, and only the overloaded one is named"
    with scenarios {
  var described = Description.read(example_text)
  described.cables["old streamer"] = CableEntry {
    ..described.cables["streamer"],
    diameter_mm: 70.0,
    working_load_kn: 22.0,
  }

  described.streamers[1] = StreamerEntry {
    ..described.streamers[1],
    length_m: 5000,
    tail_drag_m2: 0.8,
  }

  described.streamers[2] = StreamerEntry {
    name: "S3",
    cable: "old streamer",
    length_m: 6000,
    head_drag_m2: 0.7,
    tail_drag_m2: 1.2,
  }

  described.streamers[3] = StreamerEntry {
    ..described.streamers[3],
    length_m: 3000,
    tail_drag_m2: 0.2,
  }

  expected = """
      NOT APPROVED at 4.5 knots with a cross current of 0.3 to starboard:
      - S3 is overloaded: 25.2 kN, over its working load of 22.0

      Rope            Marks  Length m  Least kN  Most kN  Load
      port tow          240       480      18.7     20.6   17%
      lead-in 1         440       440      27.4     29.2   32%
      lead-in 2         420       420      21.6     23.7   26%
      lead-in 3         420       420      29.8     31.8   35%
      lead-in 4         440       440      24.1     25.9   29%
      starboard tow     240       480      18.1     20.0   17%
      port spur       fixed        60      20.9     20.9   42%
      spreader 1-2    fixed       102       6.3      6.3   13%
      spreader 3-4    fixed       102       7.9      7.9   16%
      starboard spur  fixed        60      21.2     21.2   42%

      Position             Aft m  Starboard m   Gap m  Most kN  Load
      S1                   404.9       -176.8             13.9   35%
      S2                   413.8        -78.6   97.36     17.8   45%
      S3                   401.0        131.5  210.45     25.2  114%
      S4                   378.5        228.7   98.54      9.9   25%
      port deflector       416.7       -235.6
      starboard deflector  383.7        288.5

      Spacing: UNEVEN, up to 110.45 m from 100 m, where 1 m is allowed
      Towing force: 144.1 kN aft, and 9.7 kN to starboard

      Speeds tried: each 0.1 up to 10.0 knots
      Approved speeds: 2.2 to 4.2 knots
      With even spacing too: none

      """
  with_tool(() => {
    expect run_as_given(described) == CommandResult { exit_code: 1, stdout: expected }
  })
}

test "a float on a spur adds its drag, and lowers the top approved speed" with scenarios {
  var described = Description.read(example_text)
  described.cables["spreader"].min_tension_kn = 0.01
  described.ropes[1].drum = Drum { mark_m: 1, capacity_m: 600, least_m: 440 }
  described.junctions.push(Junction { name: "float", drag_m2: 1.5 })
  spur = described.ropes[6]
  described.ropes[6] = RopeEntry { ..spur, to: "float", length_m: 35 }
  described.ropes.insert(7, RopeEntry { ..spur, name: "port strop", from: "float", length_m: 25 })
  expected = """
      Approved at 4.5 knots with a cross current of 0.3 to starboard.

      Rope            Marks  Length m  Least kN  Most kN  Load
      port tow          240       480      19.1     21.0   18%
      lead-in 1         440       440      30.3     32.1   36%
      lead-in 2         420       420      17.7     19.8   22%
      lead-in 3         420       420      17.7     19.7   22%
      lead-in 4         440       440      27.7     29.5   33%
      starboard tow     240       480      18.7     20.6   17%
      port spur       fixed        35      20.9     20.9   42%
      port strop      fixed        25      21.8     21.8   44%
      spreader 1-2    fixed       102       5.3      5.3   11%
      spreader 3-4    fixed       102       5.6      5.6   11%
      starboard spur  fixed        60      20.7     20.7   41%

      Position             Aft m  Starboard m   Gap m  Most kN  Load
      S1                   406.5       -173.4             13.9   35%
      S2                   414.1        -76.4   96.32     13.9   35%
      S3                   399.2        136.7  213.60     13.9   35%
      S4                   376.9        231.9   96.51     13.9   35%
      port deflector       420.1       -231.4
      starboard deflector  381.6        291.8
      float                416.0       -196.6

      Spacing: UNEVEN, up to 113.60 m from 100 m, where 1 m is allowed
      Towing force: 135.3 kN aft, and 8.3 kN to starboard

      Speeds tried: each 0.1 up to 10.0 knots
      Approved speeds: 2.1 to 6.8 knots
      With even spacing too: none

      """
  with_tool(() => {
    expect run_as_given(described) == CommandResult { exit_code: 1, stdout: expected }
  })
}

test "a loose lead-in leaves no holes in the speeds, whichever end is `from`" with scenarios {
  var described = samples.closed_spread([360, 335, 342, 305, 335, 360])
  if each(false, true) {
    for edit rope in described.ropes { swap(edit rope.from, edit rope.to) }
  }

  expected = """
      Approved at 4.5 knots with no cross current.

      Rope            Marks  Length m  Least kN  Most kN  Load
      port tow          180       360      25.8     27.2   23%
      lead-in 1         335       335      33.9     35.4   39%
      lead-in 2         342       342       2.1      3.8    4%
      lead-in 3         305       305      29.6     31.2   35%
      lead-in 4         335       335      25.3     26.7   30%
      starboard tow     180       360      25.7     27.1   23%
      port spur       fixed        60      43.3     43.3   54%
      spreader 1-2    fixed       102      27.5     27.6   34%
      spreader 2-3    fixed       102      26.5     26.5   33%
      spreader 3-4    fixed       102      28.3     28.3   35%
      starboard spur  fixed        60      43.1     43.1   54%

      Position             Aft m  Starboard m   Gap m  Most kN  Load
      S1                   303.7       -146.3             13.8   34%
      S2                   337.7        -50.0   96.24     13.8   34%
      S3                   302.6         45.8   95.82     13.8   34%
      S4                   302.2        147.8  102.05     13.8   34%
      port deflector       304.2       -206.5
      starboard deflector  303.1        208.0

      Spacing: UNEVEN, up to 4.18 m from 100 m, where 2 m is allowed
      Towing force: 143.7 kN aft, and 0.1 kN to starboard

      Speeds tried: each 0.1 up to 6.0 knots
      Approved speeds: 3.2 to 6.0 knots
      With even spacing too: none

      """
  with_tool(() => {
    expect run_as_given(described) == CommandResult { exit_code: 1, stdout: expected }
  })
}

test "a loose lead-in leaves no holes in the speeds in a cross current" with scenarios {
  var described = samples.closed_spread([360, 320, 350, 310, 320, 360], 0.5)
  for edit deflector in described.deflectors { deflector.area_m2 = 12.0 }
  expected = """
      Approved at 4.5 knots with a cross current of 0.5 to starboard.

      Rope            Marks  Length m  Least kN  Most kN  Load
      port tow          180       360      14.3     15.7   13%
      lead-in 1         320       320      42.6     44.0   49%
      lead-in 2         350       350       2.8      4.6    5%
      lead-in 3         310       310      23.4     25.0   28%
      lead-in 4         320       320      37.1     38.4   43%
      starboard tow     180       360      14.0     15.4   13%
      port spur       fixed        60      38.4     38.4   48%
      spreader 1-2    fixed       102      20.2     20.3   25%
      spreader 2-3    fixed       102      17.5     17.5   22%
      spreader 3-4    fixed       102      18.3     18.3   23%
      starboard spur  fixed        60      38.4     38.4   48%

      Position             Aft m  Starboard m  Gap m  Most kN  Load
      S1                   304.1       -105.3            14.0   35%
      S2                   348.9        -13.8  86.06     14.0   35%
      S3                   302.0         76.5  94.92     14.0   35%
      S4                   272.1        173.8  99.93     14.0   35%
      port deflector       322.4       -162.6
      starboard deflector  278.7        233.6

      Spacing: UNEVEN, up to 13.94 m from 100 m, where 2 m is allowed
      Towing force: 135.7 kN aft, and 15.5 kN to starboard

      Speeds tried: each 0.1 up to 6.0 knots
      Approved speeds: 2.7 to 6.0 knots
      With even spacing too: none

      """
  with_tool(() => {
    expect run_as_given(described) == CommandResult { exit_code: 1, stdout: expected }
  })
}

test "says which ropes are slack or overloaded" with scenarios {
  with_tool(() => {
    expect run_command("rig.json --keep-lengths --speed 7.5 --current -0.1").stdout.lines()[..3]
      == [
        "NOT APPROVED at 7.5 knots with a cross current of 0.1 to port:",
        "- port spur is overloaded: 56.8 kN, over its working load of 50.0",
        "- starboard spur is overloaded: 56.7 kN, over its working load of 50.0",
      ]
    expect run_command("rig.json --keep-lengths --speed 2 --current 0").stdout.lines()[..2] == [
      "NOT APPROVED at 2 knots with no cross current:",
      "- spreader 1-2 is slack: 1.1 kN, under its minimum of 1.5",
    ]
  })
}

test "a slack rig still gets its figures, with no sideways force if there's no current"
    with scenarios {
  expected = """
      NOT APPROVED at 2 knots with no cross current:
      - spreader 1-2 is slack: 1.1 kN, under its minimum of 1.5
      - spreader 3-4 is slack: 1.1 kN, under its minimum of 1.5

      Rope            Marks  Length m  Least kN  Most kN  Load
      port tow          240       480       3.7      4.1    3%
      lead-in 1         440       440       5.4      5.8    6%
      lead-in 2         420       420       3.5      3.9    4%
      lead-in 3         420       420       3.5      3.9    4%
      lead-in 4         440       440       5.4      5.8    6%
      starboard tow     240       480       3.7      4.1    3%
      port spur       fixed        60       4.0      4.0    8%
      spreader 1-2    fixed       102       1.1      1.1    2%
      spreader 3-4    fixed       102       1.1      1.1    2%
      starboard spur  fixed        60       4.0      4.0    8%

      Position             Aft m  Starboard m   Gap m  Most kN  Load
      S1                   390.8       -206.4              2.7    7%
      S2                   406.8       -109.9   96.47      2.7    7%
      S3                   406.8        109.9  219.83      2.7    7%
      S4                   390.8        206.4   96.47      2.7    7%
      port deflector       399.0       -265.8
      starboard deflector  399.0        265.8

      Spacing: UNEVEN, up to 119.83 m from 100 m, where 1 m is allowed
      Towing force: 26.1 kN aft

      Speeds tried: each 0.1 up to 10.0 knots
      Approved speeds: 2.4 to 7.0 knots
      With even spacing too: none

      """
  with_tool(() => {
    expect run_command("- --keep-lengths --speed 2 --current 0", input: example_text)
      == CommandResult { exit_code: 1, stdout: expected }
  })
}

test "no minimum tension is small enough to approve a hairpin" with scenarios {
  with_tool(() => {
    expect run_as_given(with_hairpin(1e-6)).exit_code == 2
    expect run_as_given(with_hairpin(0.01)).stdout.lines()[1].starts_with("- hairpin is slack")
  })
}

test "ropes that are joined end to end hang in a bight together" with scenarios {
  expected = """
      NOT APPROVED at 4.5 knots with a cross current of 0.3 to starboard:
      - spreader 2-3 is slack: it hangs in a bight
      - strop 2-3 is slack: it hangs in a bight

      Rope            Marks  Length m  Least kN  Most kN  Load
      port tow          228       456      41.7     43.0   29%
      lead-in 1         440       440      25.7     27.3   30%
      lead-in 2         400       400      27.4     29.3   33%
      lead-in 3         398       398      23.1     25.1   28%
      lead-in 4         385       385      24.7     26.7   30%
      lead-in 5         442       442      24.9     27.0   30%
      lead-in 6         477       477      17.8     19.6   22%
      starboard tow     236       472      48.9     50.3   34%
      port spur       fixed        60      30.7     30.7   44%
      spreader 1-2    fixed       104      12.8     12.8   18%
      spreader 2-3    fixed        68       3.0      3.0    4%
      strop 2-3       fixed        40       3.0      3.0    4%
      spreader 4-5    fixed       108       4.5      4.6    7%
      spreader 5-6    fixed       104      14.1     14.1   20%
      starboard spur  fixed        60      30.1     30.2   43%

      Position             Aft m  Starboard m   Gap m  Most kN  Load
      S1                   383.4       -218.4             20.1   45%
      S2                   384.9       -115.1  102.99     20.1   45%
      S3                   398.0        -19.3   94.67     20.1   45%
      S4                   378.4         78.0   98.42     20.1   45%
      S5                   407.6        176.9   96.75     20.1   45%
      S6                   386.7        278.3  102.53     20.1   45%
      port deflector       372.1       -277.4
      starboard deflector  353.5        328.4
      link                 413.1        -55.6

      Spacing: UNEVEN, up to 5.33 m from 100 m, where 1 m is allowed
      Towing force: 229.4 kN aft, and 14.1 kN to starboard

      Speeds tried: each 0.1 up to 10.0 knots
      Approved speeds: none
      With even spacing too: none

      """
  described = samples.with_cut_spreader(samples.loose_spreader)
  with_tool(() => {
    expect run_as_given(described) == CommandResult { exit_code: 1, stdout: expected }
  })
}

test "a bight in one stretch of a longer row makes just that stretch slack" with scenarios {
  expected = """
      NOT APPROVED at 4.5 knots with no cross current:
      - thick 1 is slack: it hangs in a bight
      - thick 2 is slack: it hangs in a bight

      Rope            Marks  Length m  Least kN  Most kN  Load
      port tow          240       480      18.9     20.7   17%
      lead-in 1         440       440      27.4     29.2   32%
      lead-in 2         420       420      17.6     19.6   22%
      lead-in 3         420       420      17.6     19.6   22%
      lead-in 4         440       440      27.4     29.2   32%
      starboard tow     240       480      18.9     20.7   17%
      port spur       fixed        60      20.5     20.5   41%
      spreader 1-2    fixed       102       5.6      5.6   11%
      spreader 3-4    fixed       102       5.6      5.6   11%
      starboard spur  fixed        60      20.5     20.5   41%
      thin line       fixed       300       0.6      0.8    8%
      thick 1         fixed        12       0.4      0.6    1%
      thick 2         fixed        18       0.4      0.5    1%

      Position             Aft m  Starboard m   Gap m  Most kN  Load
      S1                   391.0       -206.4             13.8   34%
      S2                   407.0       -109.9   96.51     13.8   34%
      S3                   407.0        109.9  219.84     13.8   34%
      S4                   391.0        206.4   96.51     13.8   34%
      port deflector       399.1       -265.9
      starboard deflector  399.1        265.9
      shackle              298.8      -1028.8
      ring                 310.5      -1031.2

      Spacing: UNEVEN, up to 119.84 m from 100 m, where 1 m is allowed
      Towing force: 133.3 kN aft

      Speeds tried: each 0.1 up to 5.0 knots
      Approved speeds: none
      With even spacing too: none

      """
  var described = Description.read(example_text)
  (described.cross_current_knots, described.top_speed_knots) = (0.0, 5.0)
  limp = CableEntry { ..described.cables["spreader"], min_tension_kn: 0.01 }
  described.cables["thin"] = CableEntry {
    ..limp,
    diameter_mm: 4.0,
    stiffness_kn: 1000.0,
    working_load_kn: 10.0,
  }

  described.cables["thick"] = CableEntry { ..limp, diameter_mm: 60.0 }
  described.tow_points.extend([
    TowPoint { name: "near boom", starboard_m: -1000.0 },
    TowPoint { name: "far boom", starboard_m: -1040.0, aft_m: 304.0 },
  ])

  described.junctions = [Junction { name: "shackle" }, Junction { name: "ring" }]
  described.ropes.extend([
    RopeEntry { name: "thin line", from: "near boom", to: "shackle", cable: "thin", length_m: 300 },
    RopeEntry { name: "thick 1", from: "shackle", to: "ring", cable: "thick", length_m: 12 },
    RopeEntry { name: "thick 2", from: "far boom", to: "ring", cable: "thick", length_m: 18 },
  ])

  with_tool(() => {
    expect run_as_given(described) == CommandResult { exit_code: 1, stdout: expected }
  })
}

test "ropes that meet at a junction with drag are judged one by one" with scenarios {
  expected = """
      Approved at 4.5 knots with a cross current of 0.3 to starboard.

      Rope            Marks  Length m  Least kN  Most kN  Load
      port tow          228       456      41.6     43.0   29%
      lead-in 1         440       440      25.7     27.3   30%
      lead-in 2         400       400      27.6     29.4   33%
      lead-in 3         398       398      23.3     25.3   28%
      lead-in 4         385       385      24.7     26.7   30%
      lead-in 5         442       442      24.9     27.0   30%
      lead-in 6         477       477      17.8     19.6   22%
      starboard tow     236       472      48.9     50.3   34%
      port spur       fixed        60      30.8     30.8   44%
      spreader 1-2    fixed       104      12.9     12.9   18%
      spreader 2-3    fixed        68       3.2      3.2    5%
      strop 2-3       fixed        40       3.2      3.2    5%
      spreader 4-5    fixed       108       4.5      4.6    7%
      spreader 5-6    fixed       104      14.1     14.1   20%
      starboard spur  fixed        60      30.1     30.2   43%

      Position             Aft m  Starboard m   Gap m  Most kN  Load
      S1                   383.6       -218.0             20.1   45%
      S2                   385.0       -114.6  103.02     20.1   45%
      S3                   397.9        -20.5   93.08     20.1   45%
      S4                   378.4         78.0   99.59     20.1   45%
      S5                   407.6        176.9   96.75     20.1   45%
      S6                   386.7        278.3  102.53     20.1   45%
      port deflector       372.4       -277.0
      starboard deflector  353.5        328.4
      link                 415.5        -55.9

      Spacing: UNEVEN, up to 6.92 m from 100 m, where 1 m is allowed
      Towing force: 229.7 kN aft, and 14.1 kN to starboard

      Speeds tried: each 0.1 up to 10.0 knots
      Approved speeds: 3.1 to 6.7 knots
      With even spacing too: none

      """
  var described = samples.with_cut_spreader(samples.loose_spreader)
  described.junctions[0].drag_m2 = 0.2
  with_tool(() => {
    expect run_as_given(described) == CommandResult { exit_code: 1, stdout: expected }
  })
}

test "streamers that are out of their listed order are rejected" with scenarios {
  expected = """
      REJECTED at 4.5 knots with a cross current of 0.3 to starboard:
      - S3 isn't to port of S2

      Speeds tried: each 0.1 up to 10.0 knots
      Approved speeds: none
      With even spacing too: none

      """
  var described = Description.read(example_text)
  described.streamers.swap(1, 2)
  with_tool(() => {
    expect run_as_given(described) == CommandResult { exit_code: 1, stdout: expected }
  })
}

test "a shape in which lines cross gets no figures" with scenarios {
  with_tool(() => {
    result = run_command("rig.json --keep-lengths --speed 2")
    expect result.exit_code == 1
    expect result.stdout.lines() == [
      "REJECTED at 2 knots with a cross current of 0.3 to starboard:",
      "- lead-in 4 crosses starboard tow",
      "",
      "Speeds tried: each 0.1 up to 10.0 knots",
      "Approved speeds: 2.4 to 7.0 knots",
      "With even spacing too: none",
    ]
  })
}

test "a lead-in that crosses a spreader close to the head that they share is rejected"
    with scenarios {
  (lengths, current, words) = each(
    ([410, 370, 397, 360, 370, 410], 0.0, "no cross current"),
    ([360, 335, 356, 310, 335, 360], 0.5, "a cross current of 0.5 to starboard"),
  )
  expected = """
      REJECTED at 4.5 knots with {words}:
      - lead-in 2 crosses spreader 2-3

      Speeds tried: each 0.1 up to 6.0 knots
      Approved speeds: none
      With even spacing too: none

      """
  with_tool(() => {
    expect run_as_given(samples.closed_spread(lengths, current))
      == CommandResult { exit_code: 1, stdout: expected }
  })
}

test "lead-ins that cross just where each has a ring, on a short strop, are rejected"
    with scenarios {
  var described = Description.read(example_text)
  described.cross_current_knots = 0.0
  (described.tow_points[1].starboard_m, described.tow_points[2].starboard_m) = (-3.0, 3.0)
  for (at, stern) in [(2, "starboard stern"), (3, "port stern")] {
    ring = "ring {at}"
    described.junctions.push(Junction { name: ring })
    described.ropes[at] = RopeEntry {
      ..described.ropes[at],
      from: ring,
      length_m: 406.256,
      drum: none,
    }

    described.ropes.push(RopeEntry {
      name: "strop {at}",
      from: stern,
      to: ring,
      cable: "lead-in",
      length_m: 13.744,
    })
  }

  expected = """
      REJECTED at 4.5 knots with no cross current:
      - lead-in 2 crosses lead-in 3
      - lead-in 3 crosses strop 2
      - lead-in 2 crosses strop 3
      - strop 2 crosses strop 3

      Speeds tried: each 0.1 up to 10.0 knots
      Approved speeds: none
      With even spacing too: none

      """
  with_tool(() => {
    expect run_as_given(described) == CommandResult { exit_code: 1, stdout: expected }
  })
}

test "a lead-in that comes in close to a spreader, and doesn't cross it, is approved"
    with scenarios {
  expected = """
      Approved at 4.5 knots with no cross current.

      Rope            Marks  Length m  Least kN  Most kN  Load
      port tow          205       410      13.2     14.9   12%
      lead-in 1         370       370      46.2     47.9   53%
      lead-in 2         380       380       4.2      6.1    7%
      lead-in 3         360       360      21.3     23.1   26%
      lead-in 4         370       370      40.7     42.3   47%
      starboard tow     205       410      13.4     15.1   13%
      port spur       fixed        60      51.5     51.5   64%
      spreader 1-2    fixed       102      31.4     31.4   39%
      spreader 2-3    fixed       102      29.4     29.4   37%
      spreader 3-4    fixed       102      31.1     31.1   39%
      starboard spur  fixed        60      51.2     51.3   64%

      Position             Aft m  Starboard m   Gap m  Most kN  Load
      S1                   341.8       -147.6             13.8   34%
      S2                   376.9        -51.7   95.92     13.8   34%
      S3                   357.6         48.5  100.24     13.8   34%
      S4                   340.9        149.3  100.74     13.8   34%
      port deflector       355.0       -206.4
      starboard deflector  354.1        208.1

      Spacing: UNEVEN, up to 4.08 m from 100 m, where 2 m is allowed
      Towing force: 143.5 kN aft, and 0.1 kN to starboard

      Speeds tried: each 0.1 up to 6.0 knots
      Approved speeds: 2.3 to 5.6 knots
      With even spacing too: none

      """
  with_tool(() => {
    expect run_as_given(samples.closed_spread([410, 370, 380, 360, 370, 410]))
      == CommandResult { exit_code: 1, stdout: expected }
  })
}
