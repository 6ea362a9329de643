// These tests run the real main on a simulated machine.
import json
import server/scenarios { CommandResult, run_command }
import ./description {
  CableEntry, Drum, EnvelopeEntry, Junction, Knots, RopeEntry, StreamerEntry, TowPoint,
}
import ./samples {
  even_lengths, example_text, six_streamers, six_streamers_text, tangled_lengths, usual_lengths,
}
import ./winch { Length, Metres }

fn with_tool(scene: fn()) {
  files = [("rig.json", example_text), ("six.json", six_streamers_text)]
  scenarios.run(main, autostart: false, files: files.map(x => (x.0, x.1.bytes)), scene)
}

fn run_as_given(described: Description) -> CommandResult {
  run_command("- --keep-lengths", input: json.encode(described))
}

test "reports the tensions, the spacing and the towing force" with scenarios {
  expected = """
      Approved at 4.5 knots with a cross current of 0.3 to starboard.

      Rope            Marks  Length m  Least kN  Most kN  Load
      port tow          240       480      19.2     21.0   18%
      lead-in 1         440       440      27.3     29.1   32%
      lead-in 2         420       420      17.7     19.7   22%
      lead-in 3         420       420      17.7     19.7   22%
      lead-in 4         440       440      27.7     29.5   33%
      starboard tow     240       480      18.7     20.6   17%
      port spur       fixed        60      20.4     20.4   41%
      spreader 1-2    fixed       102       5.6      5.6   11%
      spreader 3-4    fixed       102       5.6      5.6   11%
      starboard spur  fixed        60      20.7     20.7   41%

      Position             Aft m  Starboard m   Gap m  Most kN  Load
      S1                   403.4       -180.0             13.9   35%
      S2                   412.9        -82.7   96.51     13.9   35%
      S3                   399.2        136.7  219.80     13.9   35%
      S4                   376.9        231.9   96.51     13.9   35%
      port deflector       414.9       -239.0
      starboard deflector  381.6        291.8

      Spacing: UNEVEN, up to 119.80 m from 100 m, where 1 m is allowed
      Towing force: 132.4 kN aft, and 8.8 kN to starboard

      Speeds tried: each 0.1 up to 10.0 knots
      Approved speeds: 2.4 to 7.0 knots
      With even spacing too: none

      """
  with_tool(() => {
    expect run_command("rig.json --keep-lengths")
      == CommandResult { exit_code: 1, stdout: expected }
    expect run_command("- --keep-lengths", input: example_text).stdout == expected
  })
}

test "the exit code is 0 only if the speed is approved and the spacing is even" with scenarios {
  lenient = example_text.replace(`"spacing_tolerance_m": 1`, `"spacing_tolerance_m": 125`)
  with_tool(() => {
    expect run_command("- --keep-lengths", input: lenient).exit_code == 0
    expect run_command("- --keep-lengths --speed 8", input: lenient).exit_code == 1
  })
}

test "the exit code is the same whatever is printed" with scenarios {
  output = each("report", "plan", "rig")
  (speed, exit_code) = each((4.1, 0), (4.2, 1), (1.3, 1))  // Even, uneven, and even but slack.
  input = json.encode(samples.closed_spread([410, 370, 360, 360, 370, 410], 0.5))
  with_tool(() => {
    result = run_command("- --keep-lengths --speed {speed} --print {output}", input: input)
    expect result.exit_code == exit_code
  })
}

test "says which ropes are slack or overloaded" with scenarios {
  with_tool(() => {
    expect run_command("rig.json --keep-lengths --speed 7.5 --current -0.1").stdout.lines()[..3]
      == [
        "NOT APPROVED at 7.5 knots with a cross current of 0.1 to port:",
        "- port spur is overloaded: 56.8 kN, over its working load of 50.0",
        "- starboard spur is overloaded: 56.7 kN, over its working load of 50.0",
      ]
    expect run_command("rig.json --keep-lengths --speed 2 --current 0").stdout.lines()[..2] == [
      "NOT APPROVED at 2 knots with no cross current:",
      "- spreader 1-2 is slack: 1.1 kN, under its minimum of 1.5",
    ]
  })
}

test "a shape in which lines cross gets no figures" with scenarios {
  with_tool(() => {
    result = run_command("rig.json --keep-lengths --speed 2")
    expect result.exit_code == 1
    expect result.stdout.lines() == [
      "REJECTED at 2 knots with a cross current of 0.3 to starboard:",
      "- lead-in 4 crosses starboard tow",
      "",
      "Speeds tried: each 0.1 up to 10.0 knots",
      "Approved speeds: 2.4 to 7.0 knots",
      "With even spacing too: none",
    ]
  })
}

test "a lead-in that crosses a spreader close to the head that they share is rejected"
    with scenarios {
  (lengths, current, words) = each(
    ([410, 370, 397, 360, 370, 410], 0.0, "no cross current"),
    ([360, 335, 356, 310, 335, 360], 0.5, "a cross current of 0.5 to starboard"),
  )
  expected = """
      REJECTED at 4.5 knots with {words}:
      - lead-in 2 crosses spreader 2-3

      Speeds tried: each 0.1 up to 6.0 knots
      Approved speeds: none
      With even spacing too: none

      """
  with_tool(() => {
    expect run_as_given(samples.closed_spread(lengths, current))
      == CommandResult { exit_code: 1, stdout: expected }
  })
}

test "lead-ins that cross just where each has a ring, on a short strop, are rejected"
    with scenarios {
  var described = Description.read(example_text)
  described.cross_current_knots = 0.0
  (described.tow_points[1].starboard_m, described.tow_points[2].starboard_m) = (-3.0, 3.0)
  for (at, stern) in [(2, "starboard stern"), (3, "port stern")] {
    ring = "ring {at}"
    described.junctions.push(Junction { name: ring })
    described.ropes[at] = RopeEntry {
      ..described.ropes[at],
      from: ring,
      length_m: 406.256,
      drum: none,
    }

    described.ropes.push(RopeEntry {
      name: "strop {at}",
      from: stern,
      to: ring,
      cable: "lead-in",
      length_m: 13.744,
    })
  }

  expected = """
      REJECTED at 4.5 knots with no cross current:
      - lead-in 2 crosses lead-in 3
      - lead-in 3 crosses strop 2
      - lead-in 2 crosses strop 3
      - strop 2 crosses strop 3

      Speeds tried: each 0.1 up to 10.0 knots
      Approved speeds: none
      With even spacing too: none

      """
  with_tool(() => {
    expect run_as_given(described) == CommandResult { exit_code: 1, stdout: expected }
  })
}

test "a lead-in that comes in close to a spreader, and doesn't cross it, is approved"
    with scenarios {
  expected = """
      Approved at 4.5 knots with no cross current.

      Rope            Marks  Length m  Least kN  Most kN  Load
      port tow          205       410      13.2     14.9   12%
      lead-in 1         370       370      46.2     47.9   53%
      lead-in 2         380       380       4.2      6.1    7%
      lead-in 3         360       360      21.3     23.1   26%
      lead-in 4         370       370      40.7     42.3   47%
      starboard tow     205       410      13.4     15.1   13%
      port spur       fixed        60      51.5     51.5   64%
      spreader 1-2    fixed       102      31.4     31.4   39%
      spreader 2-3    fixed       102      29.4     29.4   37%
      spreader 3-4    fixed       102      31.1     31.1   39%
      starboard spur  fixed        60      51.2     51.3   64%

      Position             Aft m  Starboard m   Gap m  Most kN  Load
      S1                   341.8       -147.6             13.8   34%
      S2                   376.9        -51.7   95.92     13.8   34%
      S3                   357.6         48.5  100.24     13.8   34%
      S4                   340.9        149.3  100.74     13.8   34%
      port deflector       355.0       -206.4
      starboard deflector  354.1        208.1

      Spacing: UNEVEN, up to 4.08 m from 100 m, where 2 m is allowed
      Towing force: 143.5 kN aft, and 0.1 kN to starboard

      Speeds tried: each 0.1 up to 6.0 knots
      Approved speeds: 2.3 to 5.6 knots
      With even spacing too: none

      """
  with_tool(() => {
    expect run_as_given(samples.closed_spread([410, 370, 380, 360, 370, 410]))
      == CommandResult { exit_code: 1, stdout: expected }
  })
}

test "a loose lead-in leaves no holes in the speeds, whichever end is `from`" with scenarios {
  var described = samples.closed_spread([360, 335, 342, 305, 335, 360])
  if each(false, true) {
    for edit rope in described.ropes { swap(edit rope.from, edit rope.to) }
  }

  expected = """
      Approved at 4.5 knots with no cross current.

      Rope            Marks  Length m  Least kN  Most kN  Load
      port tow          180       360      25.8     27.2   23%
      lead-in 1         335       335      33.9     35.4   39%
      lead-in 2         342       342       2.1      3.8    4%
      lead-in 3         305       305      29.6     31.2   35%
      lead-in 4         335       335      25.3     26.7   30%
      starboard tow     180       360      25.7     27.1   23%
      port spur       fixed        60      43.3     43.3   54%
      spreader 1-2    fixed       102      27.5     27.6   34%
      spreader 2-3    fixed       102      26.5     26.5   33%
      spreader 3-4    fixed       102      28.3     28.3   35%
      starboard spur  fixed        60      43.1     43.1   54%

      Position             Aft m  Starboard m   Gap m  Most kN  Load
      S1                   303.7       -146.3             13.8   34%
      S2                   337.7        -50.0   96.24     13.8   34%
      S3                   302.6         45.8   95.82     13.8   34%
      S4                   302.2        147.8  102.05     13.8   34%
      port deflector       304.2       -206.5
      starboard deflector  303.1        208.0

      Spacing: UNEVEN, up to 4.18 m from 100 m, where 2 m is allowed
      Towing force: 143.7 kN aft, and 0.1 kN to starboard

      Speeds tried: each 0.1 up to 6.0 knots
      Approved speeds: 3.2 to 6.0 knots
      With even spacing too: none

      """
  with_tool(() => {
    expect run_as_given(described) == CommandResult { exit_code: 1, stdout: expected }
  })
}

test "a loose lead-in leaves no holes in the speeds in a cross current" with scenarios {
  var described = samples.closed_spread([360, 320, 350, 310, 320, 360], 0.5)
  for edit deflector in described.deflectors { deflector.area_m2 = 12.0 }
  expected = """
      Approved at 4.5 knots with a cross current of 0.5 to starboard.

      Rope            Marks  Length m  Least kN  Most kN  Load
      port tow          180       360      14.3     15.7   13%
      lead-in 1         320       320      42.6     44.0   49%
      lead-in 2         350       350       2.8      4.6    5%
      lead-in 3         310       310      23.4     25.0   28%
      lead-in 4         320       320      37.1     38.4   43%
      starboard tow     180       360      14.0     15.4   13%
      port spur       fixed        60      38.4     38.4   48%
      spreader 1-2    fixed       102      20.2     20.3   25%
      spreader 2-3    fixed       102      17.5     17.5   22%
      spreader 3-4    fixed       102      18.3     18.3   23%
      starboard spur  fixed        60      38.4     38.4   48%

      Position             Aft m  Starboard m  Gap m  Most kN  Load
      S1                   304.1       -105.3            14.0   35%
      S2                   348.9        -13.8  86.06     14.0   35%
      S3                   302.0         76.5  94.92     14.0   35%
      S4                   272.1        173.8  99.93     14.0   35%
      port deflector       322.4       -162.6
      starboard deflector  278.7        233.6

      Spacing: UNEVEN, up to 13.94 m from 100 m, where 2 m is allowed
      Towing force: 135.7 kN aft, and 15.5 kN to starboard

      Speeds tried: each 0.1 up to 6.0 knots
      Approved speeds: 2.7 to 6.0 knots
      With even spacing too: none

      """
  with_tool(() => {
    expect run_as_given(described) == CommandResult { exit_code: 1, stdout: expected }
  })
}

test "adjusts the lengths, and reports on the rig as adjusted" with scenarios {
  with_tool(() => {
    result = run_command("six.json")
    expect result.exit_code == 0
    lines = result.stdout.lines()
    expect lines[..5] == [
      "As given, a gap is 3.14 m out. The rest of this report is for these new lengths.",
      "",
      "Winch          From mark  To mark  Pay out m",
      "port tow             240      245         10",
      "lead-in 1            460      449        -11",
    ]
    expect lines[15] == "port tow          245       490      26.3     27.8   19%"
    expect lines.last_items(6) == [
      "Spacing: even, up to 0.82 m from 100 m, where 1 m is allowed",
      "Towing force: 231.8 kN aft, and 15.4 kN to starboard",
      "",
      "Speeds tried: each 0.1 up to 10.0 knots",
      "Approved speeds: 2.9 to 5.9 knots",
      "With even spacing too: 2.9 to 5.9 knots",
    ]
  })
}

test "says why it left the lengths alone" with scenarios {
  lenient = six_streamers_text.replace(`"spacing_tolerance_m": 1`, `"spacing_tolerance_m": 5`)
  with_tool(() => {
    expect run_command("-", input: lenient).stdout.starts_with("The lengths needn't change.\n")
    too_fast = run_command("six.json --speed 8")
    expect too_fast.exit_code == 1
    expect too_fast.stdout.starts_with("No better lengths were found.\n\nNOT APPROVED at 8 knots")
  })
}

test "prints the adjusted rig, which then gives the same report as it stands" with scenarios {
  with_tool(() => {
    adjusted = run_command("six.json --current -0.5 --print rig")
    expect adjusted.exit_code == 0 and adjusted.stderr == ""
    again = run_command("- --keep-lengths", input: adjusted.stdout)
    expect again.exit_code == 0
    expect again.stdout.starts_with("Approved at 4.5 knots with a cross current of 0.5 to port.")
    expect run_command("six.json --current -0.5").stdout.ends_with(again.stdout)
  })
}

test "a winch stops at the first mark above its least length, and the spacing stays uneven"
    with scenarios {
  expected = """
      As given, a gap is 23.28 m out. The rest of this report is for these new lengths.

      Winch      From mark  To mark  Pay out m
      lead-in 1         70       63        -35

      Approved at 4.5 knots with a cross current of 0.3 to starboard.

      Rope            Marks  Length m  Least kN  Most kN  Load
      port tow        fixed       320      11.7     13.1   11%
      lead-in 1          63       315      15.9     17.3   19%
      lead-in 2       fixed       300      17.6     19.0   21%
      starboard tow   fixed       320      10.1     11.5   10%
      port spur       fixed        60       6.2      6.2   12%
      starboard spur  fixed        60       6.6      6.6   13%

      Position             Aft m  Starboard m   Gap m  Most kN  Load
      S1                   304.4        -86.5             13.9   35%
      S2                   278.5        117.4  205.18     13.9   35%
      port deflector       289.2       -143.9
      starboard deflector  271.9        176.3

      Spacing: UNEVEN, up to 5.18 m from 200 m, where 1 m is allowed
      Towing force: 58.7 kN aft, and 3.6 kN to starboard

      Speeds tried: each 0.1 up to 6.0 knots
      Approved speeds: 2.3 to 6.0 knots
      With even spacing too: none

      """
  with_tool(() => {
    expect run_command("-", input: json.encode(samples.two_streamers()))
      == CommandResult { exit_code: 1, stdout: expected }
  })
}

test "another winch makes up for one that has reached its least length" with scenarios {
  expected = """
      As given, a gap is 37.91 m out. The rest of this report is for these new lengths.

      Winch      From mark  To mark  Pay out m
      lead-in 1         70       64        -30
      lead-in 2         87       76        -44

      Approved at 4.5 knots with a cross current of 0.3 to starboard.

      Rope            Marks  Length m  Least kN  Most kN  Load
      port tow        fixed       320      12.1     13.5   11%
      lead-in 1          64       320      15.3     16.8   19%
      lead-in 2          76       304      17.2     18.6   21%
      starboard tow   fixed       320      10.5     11.9   10%
      port spur       fixed        60       6.2      6.2   12%
      starboard spur  fixed        60       6.4      6.4   13%

      Position             Aft m  Starboard m   Gap m  Most kN  Load
      S1                   308.9        -89.0             13.9   35%
      S2                   282.0        119.4  209.71     13.9   35%
      port deflector       289.0       -145.0
      starboard deflector  271.4        177.8

      Spacing: even, up to 0.29 m from 210 m, where 0.5 m is allowed
      Towing force: 58.5 kN aft, and 3.7 kN to starboard

      Speeds tried: each 0.1 up to 6.0 knots
      Approved speeds: 2.3 to 6.0 knots
      With even spacing too: 2.3 to 6.0 knots

      """
  with_tool(() => {
    expect run_command("-", input: json.encode(samples.two_winches()))
      == CommandResult { exit_code: 0, stdout: expected }
  })
}

test "a length under its drum's least is refused, whether or not it's to be kept" with scenarios {
  var described = samples.two_streamers()
  described.ropes[1].length_m = 310
  with_tool(() => {
    expect run_command(each("-", "- --keep-lengths"), input: json.encode(described))
      == CommandResult {
        exit_code: 2,
        stderr: "spread: the length of lead-in 1 is less than its drum's least_m\n",
      }
  })
}

test "the printed rig has a least length only where one was given" with scenarios {
  var described = samples.two_streamers()
  described.ropes[2].drum = Drum { mark_m: 4, capacity_m: 400 }
  with_tool(() => {
    printed = run_command("- --print rig", input: json.encode(described)).stdout
    expect printed.count("least_m") == 1 and printed.contains(`"least_m": 312.000`)
  })
}

type MarkSize = Int where 100 <= it <= 3000  // These two are in millimetres.
type Spare = Int where 0 <= it <= 40_000

// The words after a rope's name, in each row of the report that has it.
fn rows_for(name: Str, stdout: Str) -> List<List<Text>> {
  stdout.lines()
    .filter_map(line => (try line.strip_prefix("{name}  ")).words().map(word => "{word}"))
}

fn read_metres(word: Str) -> Metres {
  json.decode<Metres>(word) catch _ { panic("not a length") }
}

test "the marks to pay out fit each drum, and are all that changes in the printed rig" (
  marks: [MarkSize; 6],
  spare: [Spare; 6],
  room_to_haul: [Spare?; 6],
) with scenarios {
  set_time_limit(120s)
  lengths = [410, 370, 380, 360, 370, 410]
  var given = samples.closed_spread(lengths)
  given.top_speed_knots = 0.1
  for at, metres in lengths {
    length = metres * 1000 / marks[at] * marks[at]
    given.ropes[at].length_m = Metres.units(length)
    needed = if at == 2 { 10_000 } else { 0 }  // Little can be gained without hauling in lead-in 2.
    given.ropes[at].drum = Drum {
      mark_m: Metres.units(marks[at]),
      capacity_m: Metres.units(length + spare[at]),
      least_m: room_to_haul[at].map(room => Length(Metres.units(length - needed - room))),
    }
  }

  with_tool(() => {
    stdout = run_command("-", input: json.encode(given)).stdout
    var expected = copy given
    for at, edit rope in expected.ropes[..6] {
      drum = rope.drum else panic("it has a drum")
      [winch_row, rope_row] = rows_for(rope.name, stdout) else panic("nothing was adjusted")
      (from, to) = (winch_row[0].to_int() else -1, winch_row[1].to_int() else -1)
      expect drum.mark_m * from == rope.length_m
      expect to >= 1 and drum.mark_m * to <= drum.capacity_m
      if drum.least_m is some(least) { expect drum.mark_m * to >= least }
      expect read_metres(winch_row[2]) == drum.mark_m * (to - from)
      expect rope_row[0] == "{to}" and read_metres(rope_row[1]) == drum.mark_m * to
      rope.length_m = drum.mark_m * to
    }

    printed = run_command("- --print rig", input: json.encode(given)).stdout
    expect Description.read(printed) == expected
  })
}

test "unlike streamers each get their own tension, and only the overloaded one is named"
    with scenarios {
  var described = Description.read(example_text)
  described.cables["old streamer"] = CableEntry {
    ..described.cables["streamer"],
    diameter_mm: 70.0,
    working_load_kn: 22.0,
  }

  described.streamers[1] = StreamerEntry {
    ..described.streamers[1],
    length_m: 5000,
    tail_drag_m2: 0.8,
  }

  described.streamers[2] = StreamerEntry {
    name: "S3",
    cable: "old streamer",
    length_m: 6000,
    head_drag_m2: 0.7,
    tail_drag_m2: 1.2,
  }

  described.streamers[3] = StreamerEntry {
    ..described.streamers[3],
    length_m: 3000,
    tail_drag_m2: 0.2,
  }

  expected = """
      NOT APPROVED at 4.5 knots with a cross current of 0.3 to starboard:
      - S3 is overloaded: 25.2 kN, over its working load of 22.0

      Rope            Marks  Length m  Least kN  Most kN  Load
      port tow          240       480      18.7     20.6   17%
      lead-in 1         440       440      27.4     29.2   32%
      lead-in 2         420       420      21.6     23.7   26%
      lead-in 3         420       420      29.8     31.8   35%
      lead-in 4         440       440      24.1     25.9   29%
      starboard tow     240       480      18.1     20.0   17%
      port spur       fixed        60      20.9     20.9   42%
      spreader 1-2    fixed       102       6.3      6.3   13%
      spreader 3-4    fixed       102       7.9      7.9   16%
      starboard spur  fixed        60      21.2     21.2   42%

      Position             Aft m  Starboard m   Gap m  Most kN  Load
      S1                   404.9       -176.8             13.9   35%
      S2                   413.8        -78.6   97.36     17.8   45%
      S3                   401.0        131.5  210.45     25.2  114%
      S4                   378.5        228.7   98.54      9.9   25%
      port deflector       416.7       -235.6
      starboard deflector  383.7        288.5

      Spacing: UNEVEN, up to 110.45 m from 100 m, where 1 m is allowed
      Towing force: 144.1 kN aft, and 9.7 kN to starboard

      Speeds tried: each 0.1 up to 10.0 knots
      Approved speeds: 2.2 to 4.2 knots
      With even spacing too: none

      """
  with_tool(() => {
    expect run_as_given(described) == CommandResult { exit_code: 1, stdout: expected }
  })
}

test "a float on a spur adds its drag, and lowers the top approved speed" with scenarios {
  var described = Description.read(example_text)
  described.cables["spreader"].min_tension_kn = 0.01
  described.ropes[1].drum = Drum { mark_m: 1, capacity_m: 600, least_m: 440 }
  described.junctions.push(Junction { name: "float", drag_m2: 1.5 })
  spur = described.ropes[6]
  described.ropes[6] = RopeEntry { ..spur, to: "float", length_m: 35 }
  described.ropes.insert(7, RopeEntry { ..spur, name: "port strop", from: "float", length_m: 25 })
  expected = """
      Approved at 4.5 knots with a cross current of 0.3 to starboard.

      Rope            Marks  Length m  Least kN  Most kN  Load
      port tow          240       480      19.1     21.0   18%
      lead-in 1         440       440      30.3     32.1   36%
      lead-in 2         420       420      17.7     19.8   22%
      lead-in 3         420       420      17.7     19.7   22%
      lead-in 4         440       440      27.7     29.5   33%
      starboard tow     240       480      18.7     20.6   17%
      port spur       fixed        35      20.9     20.9   42%
      port strop      fixed        25      21.8     21.8   44%
      spreader 1-2    fixed       102       5.3      5.3   11%
      spreader 3-4    fixed       102       5.6      5.6   11%
      starboard spur  fixed        60      20.7     20.7   41%

      Position             Aft m  Starboard m   Gap m  Most kN  Load
      S1                   406.5       -173.4             13.9   35%
      S2                   414.1        -76.4   96.32     13.9   35%
      S3                   399.2        136.7  213.60     13.9   35%
      S4                   376.9        231.9   96.51     13.9   35%
      port deflector       420.1       -231.4
      starboard deflector  381.6        291.8
      float                416.0       -196.6

      Spacing: UNEVEN, up to 113.60 m from 100 m, where 1 m is allowed
      Towing force: 135.3 kN aft, and 8.3 kN to starboard

      Speeds tried: each 0.1 up to 10.0 knots
      Approved speeds: 2.1 to 6.8 knots
      With even spacing too: none

      """
  with_tool(() => {
    expect run_as_given(described) == CommandResult { exit_code: 1, stdout: expected }
  })
}

test "printing a rig that doesn't work comes with a warning" with scenarios {
  with_tool(() => {
    result = run_command("rig.json --keep-lengths --print rig")
    expect result.exit_code == 1
    expect result.stderr
      == "spread: this rig isn't approved with even spacing, and the report says why\n"
    expect Description.read(result.stdout) == Description.read(example_text)
  })
}

test "prints a plan in place of the report" with scenarios {
  with_tool(() => {
    drawing = run_command("rig.json --keep-lengths --print plan").stdout
    expect drawing.starts_with("<svg") and drawing.ends_with("</svg>\n")
  })
}

// The example, with a rope of 105 m between two places on the ship that are 100 m apart along the
// flow, and 1 m across it. It folds back on itself, with less than 10 N at the tip.
fn with_hairpin(min_tension_kn: Positive) -> Description {
  var described = Description.read(example_text)
  described.cross_current_knots = 0.0
  described.cables["limp"] = CableEntry { ..described.cables["tow rope"], min_tension_kn }
  described.tow_points.push(TowPoint { name: "bow", starboard_m: -18.0, aft_m: -200.0 })
  described.tow_points.push(TowPoint { name: "waist", starboard_m: -19.0, aft_m: -100.0 })
  described.ropes.push(RopeEntry {
    name: "hairpin",
    from: "bow",
    to: "waist",
    cable: "limp",
    length_m: 105,
  })

  described
}

test "no minimum tension is small enough to approve a hairpin" with scenarios {
  with_tool(() => {
    expect run_as_given(with_hairpin(1e-6)).exit_code == 2
    expect run_as_given(with_hairpin(0.01)).stdout.lines()[1].starts_with("- hairpin is slack")
  })
}

test "a cable whose limits mean nothing is refused by name" with scenarios {
  (before, after, message) = each(
    (
      `"min_tension_kn": 1.5`,
      `"min_tension_kn": 0.009`,
      "the minimum tension of spreader has to be at least 0.01 kN",
    ),
    (
      `"working_load_kn": 90`,
      `"working_load_kn": 1e308`,
      "the working load of lead-in can't be over 1,000,000 kN",
    ),
  )
  with_tool(() => {
    expect run_command("- --keep-lengths", input: example_text.replace(before, after))
      == CommandResult { exit_code: 2, stderr: "spread: {message}\n" }
  })
}

test "bad input ends with 2" with scenarios {
  with_tool(() => {
    expect run_command("x")
      == CommandResult { exit_code: 2, stderr: "spread: \"x\": no such file or folder\n" }
    expect run_command("-", input: example_text.replace("480", "481")) == CommandResult {
      exit_code: 2,
      stderr: "spread: the length of port tow isn't a whole number of marks\n",
    }

    for option in ["--speed 0", "--speed inf", "--current nan"] {
      expect run_command("rig.json --keep-lengths {option}").exit_code == 2
    }
  })
}

test "an envelope that's off the tenths, or has too many points, ends with 2" with scenarios {
  wide = EnvelopeEntry { speed_knots: (1, 7), cross_current_knots: (-0.8, 0.8) }
  usual = EnvelopeEntry { speed_knots: (4.2, 4.8), cross_current_knots: (-0.5, 0.5) }
  off_tenths = json.encode(six_streamers(even_lengths, envelope: usual)).replace("[4.2,", "[4.25,")
  with_tool(() => {
    expect run_command("- --keep-lengths", input: off_tenths) == CommandResult {
      exit_code: 2,
      stderr: "spread: \"envelope.speed_knots[0]\": must have at most 1 digits after the point\n",
    }

    expect run_command("-", input: json.encode(six_streamers(even_lengths, envelope: wide)))
      == CommandResult {
        exit_code: 2,
        stderr: "spread: the envelope can't have over 1,000 points\n",
      }
  })
}

test "the printed rig keeps its envelope, with a tolerance only if one was given" with scenarios {
  (spacing_tolerance_m, count) = each((none, 1), (some(Positive(2.0)), 2))
  envelope = EnvelopeEntry {
    speed_knots: (4.2, 4.8),
    cross_current_knots: (-0.3, 0.3),
    spacing_tolerance_m,
  }

  described = six_streamers(even_lengths, envelope: envelope)
  input = json.encode(described)
  with_tool(() => {
    printed = run_command("- --print rig --speed 5 --current 0.4", input: input).stdout
    expect Description.read(printed)
      == Description { ..described, speed_knots: 5.0, cross_current_knots: 0.4 }
    expect printed.count("spacing_tolerance_m") == count
  })
}

test "the exit code is 0 only if the envelope and the ship's own both hold, whatever is printed"
    with scenarios {
  output = each("report", "plan", "rig")
  (lowest, own_current, exit_code, place) = each(
    (Knots(-0.3), 0.3, 0, ""),
    (-0.3, -1.2, 1, ""),                         // Lines cross at the ship's own.
    (-0.4, 0.3, 1, " throughout its envelope"),  // One point is uneven,
    (-0.6, 0.3, 1, " throughout its envelope"),  // and at one, lines cross.
  )
  envelope = EnvelopeEntry { speed_knots: (3.6, 3.6), cross_current_knots: (lowest, -0.3) }
  var described = six_streamers(even_lengths, top_speed_knots: 3.6, envelope: envelope)
  described.spacing_tolerance_m = 0.84
  warning = "spread: this rig isn't approved with even spacing{place}, and the report says why\n"
  with_tool(() => {
    command = "- --keep-lengths --current {own_current} --print {output}"
    result = run_command(command, input: json.encode(described))
    expect result.exit_code == exit_code
    expect result.stderr == if exit_code == 0 or output == "report" { "" } else { warning }
  })
}

// How the report begins for the six streamers at their even lengths.
const even_six_figures = """
    Approved at 4.5 knots with a cross current of 0.3 to starboard.

    Rope            Marks  Length m  Least kN  Most kN  Load
    port tow          245       490      26.3     27.8   19%
    lead-in 1         449       449      42.9     44.6   50%
    lead-in 2         428       428      24.5     26.5   29%
    lead-in 3         394       394      23.9     25.9   29%
    lead-in 4         395       395      23.9     25.9   29%
    lead-in 5         429       429      24.5     26.5   29%
    lead-in 6         450       450      43.1     44.7   50%
    starboard tow     245       490      26.2     27.7   18%
    port spur       fixed        60      39.5     39.5   56%
    spreader 1-2    fixed       104      13.1     13.1   19%
    spreader 2-3    fixed       108       3.8      3.8    5%
    spreader 4-5    fixed       108       3.8      3.8    5%
    spreader 5-6    fixed       104      13.1     13.1   19%
    starboard spur  fixed        60      39.6     39.6   57%

    Position             Aft m  Starboard m   Gap m  Most kN  Load
    S1                   392.3       -223.6             20.1   45%
    S2                   411.9       -122.0  100.05     20.1   45%
    S3                   393.8        -23.8   99.18     20.1   45%
    S4                   388.9         76.2  100.16     20.1   45%
    S5                   393.8        176.0   99.20     20.1   45%
    S6                   361.0        274.1  100.07     20.1   45%
    port deflector       403.7       -282.7
    starboard deflector  364.7        334.1


    """

test "the report ends with the envelope, and a rig that works is left alone" with scenarios {
  envelope = EnvelopeEntry {
    speed_knots: (4.2, 4.8),
    cross_current_knots: (-0.3, 0.3),
    spacing_tolerance_m: 2.0,
  }

  described = six_streamers(even_lengths, top_speed_knots: 7, envelope: envelope)
  ending = """
      Spacing: even, up to 0.82 m from 100 m, where 1 m is allowed
      Towing force: 231.8 kN aft, and 15.4 kN to starboard

      Speeds tried: each 0.1 up to 7.0 knots
      Approved speeds: 2.9 to 5.9 knots
      With even spacing too: 2.9 to 5.9 knots

      Envelope, where spacing may be 2 m out:
      Current          Approved          Even too  Gap out m  Most load
      -0.3     4.2 to 4.8 knots  4.2 to 4.8 knots       0.83        65%
      -0.2     4.2 to 4.8 knots  4.2 to 4.8 knots       0.83        65%
      -0.1     4.2 to 4.8 knots  4.2 to 4.8 knots       0.83        64%
      0.0      4.2 to 4.8 knots  4.2 to 4.8 knots       0.82        64%
      0.1      4.2 to 4.8 knots  4.2 to 4.8 knots       0.82        64%
      0.2      4.2 to 4.8 knots  4.2 to 4.8 knots       0.82        64%
      0.3      4.2 to 4.8 knots  4.2 to 4.8 knots       0.82        64%

      The envelope holds at 49 of 49 points.

      """
  with_tool(() => {
    expect run_command("-", input: json.encode(described)) == CommandResult {
      exit_code: 0,
      stdout: "The lengths needn't change.\n\n" + even_six_figures + ending,
    }
  })
}

test "an envelope that fails has its first and last unapproved points explained" with scenarios {
  envelope = EnvelopeEntry { speed_knots: (3.6, 3.9), cross_current_knots: (-0.8, -0.2) }
  var described = six_streamers(even_lengths, top_speed_knots: 7, envelope: envelope)
  described.spacing_tolerance_m = 0.84
  ending = """
      Spacing: even, up to 0.82 m from 100 m, where 0.84 m is allowed
      Towing force: 231.8 kN aft, and 15.4 kN to starboard

      Speeds tried: each 0.1 up to 7.0 knots
      Approved speeds: 2.9 to 5.9 knots
      With even spacing too: 2.9 to 5.9 knots

      Envelope, where spacing may be 0.84 m out:
      Current          Approved          Even too  Gap out m  Most load
      -0.8                 none              none          -          -
      -0.7                 none              none          -          -
      -0.6                 none              none          -          -
      -0.5     3.6 to 3.9 knots              none       0.85        44%
      -0.4     3.6 to 3.9 knots  3.8 to 3.9 knots       0.84        43%
      -0.3     3.6 to 3.9 knots  3.6 to 3.9 knots       0.84        43%
      -0.2     3.6 to 3.9 knots  3.6 to 3.9 knots       0.83        43%

      The envelope FAILS at 18 of 28 points: 12 not approved, and 6 uneven.
      REJECTED at 3.6 knots with a cross current of 0.8 to port:
      - port tow crosses lead-in 1
      REJECTED at 3.9 knots with a cross current of 0.6 to port:
      - port tow crosses lead-in 1

      """
  with_tool(() => {
    expect run_as_given(described)
      == CommandResult { exit_code: 1, stdout: even_six_figures + ending }
  })
}

test "a current on the command line moves only the ship's own" with scenarios {
  envelope = EnvelopeEntry { speed_knots: (4.5, 4.5), cross_current_knots: (0, 0) }
  described = six_streamers(even_lengths, top_speed_knots: 7, envelope: envelope)
  expected = """
      REJECTED at 4.5 knots with a cross current of 1.2 to port:
      - port tow crosses lead-in 1

      Speeds tried: each 0.1 up to 7.0 knots
      Approved speeds: none
      With even spacing too: none

      Envelope, where spacing may be 1 m out:
      Current   Approved   Even too  Gap out m  Most load
      0.0      4.5 knots  4.5 knots       0.82        57%

      The envelope holds at 1 of 1 points.

      """
  with_tool(() => {
    expect run_command("- --keep-lengths --current -1.2", input: json.encode(described))
      == CommandResult { exit_code: 1, stdout: expected }
  })
}

test "the only unapproved point is explained once, and left out of its row's figures"
    with scenarios {
  envelope = EnvelopeEntry { speed_knots: (5.8, 6), cross_current_knots: (0, 0) }
  described = six_streamers(even_lengths, top_speed_knots: 7, envelope: envelope)
  with_tool(() => {
    lines = run_as_given(described).stdout.lines()
    expect lines.last_items(5) == [
      "0.0      5.8 to 5.9 knots  5.8 to 5.9 knots       0.81        97%",
      "",
      "The envelope FAILS at 1 of 3 points: 1 not approved, and 0 uneven.",
      "NOT APPROVED at 6 knots with no cross current:",
      "- port spur is overloaded: 70.2 kN, over its working load of 70.0",
    ]
  })
}

type SpeedTenths = Int where 15 <= it <= 65
type CurrentTenths = Int where -10 <= it <= 10

test "each point is judged as it would be if it were the ship's own" (
  speed: SpeedTenths,
  current: CurrentTenths,
) with scenarios {
  set_time_limit(120s)
  (slow, fast) = (Knots.units(speed), Knots.units(speed + 1))
  (low, high) = (Knots.units(current), Knots.units(current + 1))
  envelope = EnvelopeEntry {
    speed_knots: (slow, fast),
    cross_current_knots: (low, high),
    spacing_tolerance_m: 0.83,
  }

  var described = six_streamers(even_lengths, top_speed_knots: 7, envelope: envelope)
  described.spacing_tolerance_m = 0.1
  alone = json.encode(Description { ..described, envelope: none, spacing_tolerance_m: 0.83 })
  with_tool(() => {
    var failed = 0
    for (knots, across) in [(slow, low), (fast, low), (slow, high), (fast, high)] {
      command = "- --keep-lengths --print rig --speed {knots} --current {across}"
      if run_command(command, input: alone).exit_code != 0 { failed += 1 }
    }

    words = if failed == 0 { "holds at 4" } else { "FAILS at {failed}" }
    expect run_as_given(described).stdout.contains("\nThe envelope {words} of 4 points")
  })
}

test "even spacing at the ship's own comes before a smaller error in the envelope" with scenarios {
  expected = """
      As given, a gap is 0.28 m out, and the envelope fails at 9 of 13 points. The rest of this report is for these new lengths.

      Winch      From mark  To mark  Pay out m
      lead-in 1        647      648        0.5

      Approved at 4.5 knots with a cross current of 0.6 to starboard.

      Rope            Marks  Length m  Least kN  Most kN  Load
      port tow        fixed       320      12.6     14.0   12%
      lead-in 1         648       324      14.9     16.5   18%
      lead-in 2       fixed       300      17.9     19.4   22%
      starboard tow   fixed       320      10.2     11.6   10%
      port spur       fixed        60       6.3      6.3   13%
      starboard spur  fixed        60       6.7      6.7   13%

      Position             Aft m  Starboard m   Gap m  Most kN  Load
      S1                   317.3        -70.4             14.0   35%
      S2                   270.7        135.2  209.99     14.0   35%
      port deflector       296.7       -126.2
      starboard deflector  260.9        193.7

      Spacing: even, up to 0.01 m from 210 m, where 0.25 m is allowed
      Towing force: 58.7 kN aft, and 7.5 kN to starboard

      Speeds tried: each 0.1 up to 6.0 knots
      Approved speeds: 2.2 to 6.0 knots
      With even spacing too: 2.8 to 6.0 knots

      Envelope, where spacing may be 0.25 m out:
      Current   Approved   Even too  Gap out m  Most load
      -0.6     4.5 knots       none       0.32        35%
      -0.5     4.5 knots  4.5 knots       0.24        35%
      -0.4     4.5 knots  4.5 knots       0.17        35%
      -0.3     4.5 knots  4.5 knots       0.11        35%
      -0.2     4.5 knots  4.5 knots       0.06        35%
      -0.1     4.5 knots  4.5 knots       0.02        35%
      0.0      4.5 knots  4.5 knots       0.01        34%
      0.1      4.5 knots  4.5 knots       0.04        35%
      0.2      4.5 knots  4.5 knots       0.05        35%
      0.3      4.5 knots  4.5 knots       0.05        35%
      0.4      4.5 knots  4.5 knots       0.04        35%
      0.5      4.5 knots  4.5 knots       0.02        35%
      0.6      4.5 knots  4.5 knots       0.01        35%

      The envelope FAILS at 1 of 13 points: 0 not approved, and 1 uneven.

      """
  with_tool(() => {
    expect run_command("-", input: json.encode(samples.uneven_when_reversed()))
      == CommandResult { exit_code: 1, stdout: expected }
  })
}

test "an even rig is adjusted until its whole envelope holds" with scenarios {
  expected = """
      As given, a gap is 0.01 m out, and the envelope fails at 7 of 35 points. The rest of this report is for these new lengths.

      Winch      From mark  To mark  Pay out m
      lead-in 1         51       52          6
      lead-in 2         53       52         -6

      Approved at 4.5 knots with a cross current of 0.3 to starboard.

      Rope            Marks  Length m  Least kN  Most kN  Load
      port tow        fixed       320      11.4     12.8   11%
      lead-in 1          52       312      16.2     17.7   89%
      lead-in 2          52       312      16.4     17.8   90%
      starboard tow   fixed       320      11.3     12.7   11%
      port spur       fixed        60       6.2      6.2   12%
      starboard spur  fixed        60       6.2      6.2   12%

      Position             Aft m  Starboard m   Gap m  Most kN  Load
      S1                   301.7        -85.1             13.9   35%
      S2                   288.8        123.9  209.42     13.9   35%
      port deflector       289.4       -143.2
      starboard deflector  270.3        180.3

      Spacing: even, up to 0.08 m from 209.5 m, where 0.5 m is allowed
      Towing force: 58.7 kN aft, and 3.9 kN to starboard

      Speeds tried: each 0.1 up to 6.0 knots
      Approved speeds: 2.2 to 4.7 knots
      With even spacing too: 2.2 to 4.7 knots

      Envelope, where spacing may be 0.5 m out:
      Current          Approved          Even too  Gap out m  Most load
      -0.3     4.3 to 4.7 knots  4.3 to 4.7 knots       0.09        98%
      -0.2     4.3 to 4.7 knots  4.3 to 4.7 knots       0.07        97%
      -0.1     4.3 to 4.7 knots  4.3 to 4.7 knots       0.05        97%
      0.0      4.3 to 4.7 knots  4.3 to 4.7 knots       0.04        97%
      0.1      4.3 to 4.7 knots  4.3 to 4.7 knots       0.05        97%
      0.2      4.3 to 4.7 knots  4.3 to 4.7 knots       0.07        97%
      0.3      4.3 to 4.7 knots  4.3 to 4.7 knots       0.09        98%

      The envelope holds at 35 of 35 points.

      """
  with_tool(() => {
    expect run_command("-", input: json.encode(samples.overloaded_when_fast()))
      == CommandResult { exit_code: 0, stdout: expected }
  })
}

test "approving more points comes before even spacing" with scenarios {
  var described = samples.overloaded_when_fast()
  described.ropes[2].drum = none
  if edit described.envelope is some(entry) { entry.spacing_tolerance_m = 4.0 }
  expected = """
      As given, a gap is 0.01 m out, and the envelope fails at 7 of 35 points. The rest of this report is for these new lengths.

      Winch      From mark  To mark  Pay out m
      lead-in 1         51       52          6

      Approved at 4.5 knots with a cross current of 0.3 to starboard.

      Rope            Marks  Length m  Least kN  Most kN  Load
      port tow        fixed       320      11.4     12.8   11%
      lead-in 1          52       312      16.2     17.7   89%
      lead-in 2       fixed       318      15.7     17.2   86%
      starboard tow   fixed       320      11.8     13.2   11%
      port spur       fixed        60       6.2      6.2   12%
      starboard spur  fixed        60       6.2      6.2   12%

      Position             Aft m  Starboard m   Gap m  Most kN  Load
      S1                   301.7        -85.1             13.9   35%
      S2                   293.8        127.4  212.60     13.9   35%
      port deflector       289.4       -143.2
      starboard deflector  269.7        181.7

      Spacing: UNEVEN, up to 3.10 m from 209.5 m, where 0.5 m is allowed
      Towing force: 58.5 kN aft, and 3.9 kN to starboard

      Speeds tried: each 0.1 up to 6.0 knots
      Approved speeds: 2.3 to 4.7 knots
      With even spacing too: none

      Envelope, where spacing may be 4 m out:
      Current          Approved          Even too  Gap out m  Most load
      -0.3     4.3 to 4.7 knots  4.3 to 4.7 knots       3.13        98%
      -0.2     4.3 to 4.7 knots  4.3 to 4.7 knots       3.15        97%
      -0.1     4.3 to 4.7 knots  4.3 to 4.7 knots       3.16        97%
      0.0      4.3 to 4.7 knots  4.3 to 4.7 knots       3.16        97%
      0.1      4.3 to 4.7 knots  4.3 to 4.7 knots       3.15        97%
      0.2      4.3 to 4.7 knots  4.3 to 4.7 knots       3.13        97%
      0.3      4.3 to 4.7 knots  4.3 to 4.7 knots       3.11        97%

      The envelope holds at 35 of 35 points.

      """
  with_tool(() => {
    expect run_command("-", input: json.encode(described))
      == CommandResult { exit_code: 1, stdout: expected }
  })
}

test "a winch with a small move stays at its mark, and is named" with scenarios {
  expected = """
      As given, a gap is 3.14 m out. The rest of this report is for these new lengths.

      Winch          From mark  To mark  Pay out m
      port tow             240      245         10
      lead-in 1            460      449        -11
      lead-in 2            420      428          8
      lead-in 3            400      394         -6
      lead-in 4            400      400          0
      lead-in 5            420      429          9
      lead-in 6            460      450        -10
      starboard tow        240      245         10

      Skipped, as under 6 m: lead-in 4

      Approved at 4.5 knots with a cross current of 0.3 to starboard.

      Rope            Marks  Length m  Least kN  Most kN  Load
      port tow          245       490      26.3     27.8   19%
      lead-in 1         449       449      42.9     44.6   50%
      lead-in 2         428       428      24.5     26.5   29%
      lead-in 3         394       394      23.9     25.9   29%
      lead-in 4         400       400      23.8     25.8   29%
      lead-in 5         429       429      24.7     26.7   30%
      lead-in 6         450       450      43.1     44.7   50%
      starboard tow     245       490      26.2     27.7   18%
      port spur       fixed        60      39.5     39.5   56%
      spreader 1-2    fixed       104      13.1     13.1   19%
      spreader 2-3    fixed       108       3.8      3.8    5%
      spreader 4-5    fixed       108       3.7      3.7    5%
      spreader 5-6    fixed       104      13.0     13.0   19%
      starboard spur  fixed        60      39.5     39.5   56%

      Position             Aft m  Starboard m   Gap m  Most kN  Load
      S1                   392.3       -223.6             20.1   45%
      S2                   411.9       -122.0  100.05     20.1   45%
      S3                   393.8        -23.8   99.18     20.1   45%
      S4                   393.9         77.0  100.58     20.1   45%
      S5                   393.7        176.4   99.18     20.1   45%
      S6                   360.7        274.4  100.03     20.1   45%
      port deflector       403.7       -282.7
      starboard deflector  364.4        334.5

      Spacing: even, up to 0.82 m from 100 m, where 1 m is allowed
      Towing force: 231.8 kN aft, and 15.6 kN to starboard

      Speeds tried: each 0.1 up to 6.5 knots
      Approved speeds: 2.9 to 5.9 knots
      With even spacing too: 2.9 to 5.9 knots

      """
  input = json.encode(six_streamers(top_speed_knots: 6.5))
  with_tool(() => {
    expect run_command("- --least-move 6", input: input)
      == CommandResult { exit_code: 0, stdout: expected }
  })
}

test "skipping moves may leave the spacing uneven" with scenarios {
  expected = """
      As given, a gap is 3.14 m out. The rest of this report is for these new lengths.

      Winch          From mark  To mark  Pay out m
      port tow             240      245         10
      lead-in 1            460      449        -11
      lead-in 2            420      420          0
      lead-in 3            400      400          0
      lead-in 4            400      400          0
      lead-in 5            420      429          9
      lead-in 6            460      450        -10
      starboard tow        240      245         10

      Skipped, as under 8.5 m: lead-in 2, lead-in 3, lead-in 4

      Approved at 4.5 knots with a cross current of 0.3 to starboard.

      Rope            Marks  Length m  Least kN  Most kN  Load
      port tow          245       490      26.4     27.9   19%
      lead-in 1         449       449      42.0     43.6   48%
      lead-in 2         420       420      26.0     27.9   31%
      lead-in 3         400       400      23.5     25.6   28%
      lead-in 4         400       400      23.8     25.8   29%
      lead-in 5         429       429      24.7     26.7   30%
      lead-in 6         450       450      43.1     44.7   50%
      starboard tow     245       490      26.2     27.7   18%
      port spur       fixed        60      39.4     39.4   56%
      spreader 1-2    fixed       104      13.0     13.1   19%
      spreader 2-3    fixed       108       3.5      3.5    5%
      spreader 4-5    fixed       108       3.7      3.7    5%
      spreader 5-6    fixed       104      13.0     13.0   19%
      starboard spur  fixed        60      39.5     39.5   56%

      Position             Aft m  Starboard m   Gap m  Most kN  Load
      S1                   392.0       -224.2             20.1   45%
      S2                   403.8       -121.4  101.71     20.1   45%
      S3                   399.8        -23.1   98.42     20.1   45%
      S4                   393.9         77.0  100.20     20.1   45%
      S5                   393.7        176.4   99.18     20.1   45%
      S6                   360.7        274.4  100.03     20.1   45%
      port deflector       403.3       -283.3
      starboard deflector  364.4        334.5

      Spacing: UNEVEN, up to 1.71 m from 100 m, where 1 m is allowed
      Towing force: 232.1 kN aft, and 15.5 kN to starboard

      Speeds tried: each 0.1 up to 6.5 knots
      Approved speeds: 3.0 to 6.0 knots
      With even spacing too: none

      """
  input = json.encode(six_streamers(top_speed_knots: 6.5))
  with_tool(() => {
    expect run_command("- --least-move 8.50", input: input)
      == CommandResult { exit_code: 1, stdout: expected }
  })
}

test "if every move is small, the report is for the given lengths" with scenarios {
  expected = """
      No move is as much as 12 m.

      Approved at 4.5 knots with a cross current of 0.3 to starboard.

      Rope            Marks  Length m  Least kN  Most kN  Load
      port tow          240       480      39.1     40.5   27%
      lead-in 1         460       460      27.7     29.4   33%
      lead-in 2         420       420      27.4     29.3   33%
      lead-in 3         400       400      23.5     25.6   28%
      lead-in 4         400       400      23.5     25.6   28%
      lead-in 5         420       420      27.4     29.4   33%
      lead-in 6         460       460      28.3     30.1   33%
      starboard tow     240       480      38.4     39.9   27%
      port spur       fixed        60      32.1     32.1   46%
      spreader 1-2    fixed       104      13.6     13.6   19%
      spreader 2-3    fixed       108       3.4      3.5    5%
      spreader 4-5    fixed       108       3.4      3.5    5%
      spreader 5-6    fixed       104      13.6     13.6   19%
      starboard spur  fixed        60      32.4     32.4   46%

      Position             Aft m  Starboard m   Gap m  Most kN  Load
      S1                   403.2       -224.3             20.1   45%
      S2                   404.0       -120.9  103.13     20.1   45%
      S3                   399.8        -22.6   98.32     20.1   45%
      S4                   394.1         75.5   98.25     20.1   45%
      S5                   385.2        173.4   98.29     20.1   45%
      S6                   370.8        275.8  103.14     20.1   45%
      port deflector       395.9       -284.0
      starboard deflector  356.9        334.3

      Spacing: UNEVEN, up to 3.14 m from 100 m, where 1 m is allowed
      Towing force: 231.7 kN aft, and 15.4 kN to starboard

      Speeds tried: each 0.1 up to 6.5 knots
      Approved speeds: 3.0 to 6.5 knots
      With even spacing too: none

      """
  input = json.encode(six_streamers(top_speed_knots: 6.5))
  with_tool(() => {
    expect run_command("- --least-move 12", input: input)
      == CommandResult { exit_code: 1, stdout: expected }
  })
}

test "the envelope is judged for the lengths that skipping leaves" with scenarios {
  envelope = EnvelopeEntry { speed_knots: (4.3, 4.7), cross_current_knots: (-0.2, 0.2) }
  described = six_streamers(top_speed_knots: 6.5, envelope: envelope)
  expected = """
      As given, a gap is 3.14 m out, and the envelope fails at 25 of 25 points. The rest of this report is for these new lengths.

      Winch          From mark  To mark  Pay out m
      port tow             240      245         10
      lead-in 1            460      449        -11
      lead-in 2            420      428          8
      lead-in 3            400      400          0
      lead-in 4            400      400          0
      lead-in 5            420      429          9
      lead-in 6            460      450        -10
      starboard tow        240      245         10

      Skipped, as under 6.5 m: lead-in 3, lead-in 4

      Approved at 4.5 knots with a cross current of 0.3 to starboard.

      Rope            Marks  Length m  Least kN  Most kN  Load
      port tow          245       490      26.4     27.9   19%
      lead-in 1         449       449      42.9     44.5   49%
      lead-in 2         428       428      24.7     26.7   30%
      lead-in 3         400       400      23.7     25.8   29%
      lead-in 4         400       400      23.8     25.8   29%
      lead-in 5         429       429      24.7     26.7   30%
      lead-in 6         450       450      43.1     44.7   50%
      starboard tow     245       490      26.2     27.7   18%
      port spur       fixed        60      39.4     39.4   56%
      spreader 1-2    fixed       104      12.9     13.0   19%
      spreader 2-3    fixed       108       3.6      3.7    5%
      spreader 4-5    fixed       108       3.7      3.7    5%
      spreader 5-6    fixed       104      13.0     13.0   19%
      starboard spur  fixed        60      39.5     39.5   56%

      Position             Aft m  Starboard m   Gap m  Most kN  Load
      S1                   392.1       -224.1             20.1   45%
      S2                   411.8       -122.5  100.01     20.1   45%
      S3                   399.8        -24.0   99.14     20.1   45%
      S4                   393.9         77.0  101.11     20.1   45%
      S5                   393.7        176.4   99.18     20.1   45%
      S6                   360.7        274.4  100.03     20.1   45%
      port deflector       403.4       -283.2
      starboard deflector  364.4        334.5

      Spacing: UNEVEN, up to 1.11 m from 100 m, where 1 m is allowed
      Towing force: 231.9 kN aft, and 15.4 kN to starboard

      Speeds tried: each 0.1 up to 6.5 knots
      Approved speeds: 2.9 to 6.0 knots
      With even spacing too: none

      Envelope, where spacing may be 1 m out:
      Current          Approved  Even too  Gap out m  Most load
      -0.2     4.3 to 4.7 knots      none       1.13        62%
      -0.1     4.3 to 4.7 knots      none       1.15        62%
      0.0      4.3 to 4.7 knots      none       1.15        62%
      0.1      4.3 to 4.7 knots      none       1.15        61%
      0.2      4.3 to 4.7 knots      none       1.13        61%

      The envelope FAILS at 25 of 25 points: 0 not approved, and 25 uneven.

      """
  with_tool(() => {
    expect run_command("- --least-move 6.5", input: json.encode(described))
      == CommandResult { exit_code: 1, stdout: expected }
  })
}

test "a move of exactly the least is made, and a rig that then works has none to skip"
    with scenarios {
  changes = """
      As given, a gap is 3.14 m out. The rest of this report is for these new lengths.

      Winch          From mark  To mark  Pay out m
      port tow             240      245         10
      lead-in 1            460      449        -11
      lead-in 2            420      428          8
      lead-in 3            400      394         -6
      lead-in 4            400      395         -5
      lead-in 5            420      429          9
      lead-in 6            460      450        -10
      starboard tow        240      245         10


      """
  rest = """
      Approved at 4.5 knots with a cross current of 0.3 to starboard.

      Rope            Marks  Length m  Least kN  Most kN  Load
      port tow          245       490      26.3     27.8   19%
      lead-in 1         449       449      42.9     44.6   50%
      lead-in 2         428       428      24.5     26.5   29%
      lead-in 3         394       394      23.9     25.9   29%
      lead-in 4         395       395      23.9     25.9   29%
      lead-in 5         429       429      24.5     26.5   29%
      lead-in 6         450       450      43.1     44.7   50%
      starboard tow     245       490      26.2     27.7   18%
      port spur       fixed        60      39.5     39.5   56%
      spreader 1-2    fixed       104      13.1     13.1   19%
      spreader 2-3    fixed       108       3.8      3.8    5%
      spreader 4-5    fixed       108       3.8      3.8    5%
      spreader 5-6    fixed       104      13.1     13.1   19%
      starboard spur  fixed        60      39.6     39.6   57%

      Position             Aft m  Starboard m   Gap m  Most kN  Load
      S1                   392.3       -223.6             20.1   45%
      S2                   411.9       -122.0  100.05     20.1   45%
      S3                   393.8        -23.8   99.18     20.1   45%
      S4                   388.9         76.2  100.16     20.1   45%
      S5                   393.8        176.0   99.20     20.1   45%
      S6                   361.0        274.1  100.07     20.1   45%
      port deflector       403.7       -282.7
      starboard deflector  364.7        334.1

      Spacing: even, up to 0.82 m from 100 m, where 1 m is allowed
      Towing force: 231.8 kN aft, and 15.4 kN to starboard

      Speeds tried: each 0.1 up to 6.5 knots
      Approved speeds: 2.9 to 5.9 knots
      With even spacing too: 2.9 to 5.9 knots

      """
  input = json.encode(six_streamers(top_speed_knots: 6.5))
  with_tool(() => {
    expect run_command("- --least-move 5", input: input)
      == CommandResult { exit_code: 0, stdout: changes + rest }
    even = json.encode(six_streamers(even_lengths, top_speed_knots: 6.5))
    expect run_command("- --least-move 3", input: even)
      == CommandResult { exit_code: 0, stdout: "The lengths needn't change.\n\n" + rest }
  })
}

test "the printed rig has the lengths that skipping leaves, and not the option" with scenarios {
  expected =
    json.pretty(json.encode(six_streamers([490, 449, 428, 394, 400, 429, 450, 490]))) + "\n"
  with_tool(() => {
    expect run_command("six.json --least-move 6 --print rig")
      == CommandResult { exit_code: 0, stdout: expected }
  })
}

test "a winch that wouldn't have moved anyway isn't named as skipped" with scenarios {
  input = json.encode(six_streamers([480, 460, 420, 400, 395, 429, 460, 480]))
  with_tool(() => {
    stdout = run_command("- --least-move 7", input: input).stdout
    expect rows_for("lead-in 4", run_command("-", input: input).stdout)[0] == ["395", "395", "0"]
    expect stdout.contains("\n\nSkipped, as under 7 m: lead-in 3\n\n")
  })
}

test "says so if the large moves alone would leave the rig worse" with scenarios {
  input = json.encode(six_streamers([460, 472, 414, 408, 410, 434, 454, 482]))
  why = "No winch is moved, since skipping these moves, as under 6 m, would leave the rig worse than as given: lead-in 5, lead-in 6\n\n"
  with_tool(() => {
    as_given = run_command("- --keep-lengths", input: input).stdout
    expect as_given.starts_with("Approved")
    expect run_command("- --least-move 6", input: input)
      == CommandResult { exit_code: 1, stdout: why + as_given }
  })
}

test "no winch moves if the large moves alone would leave the rig unapproved" with scenarios {
  expected = """
      No winch is moved, since skipping these moves, as under 23 m, would leave the rig unapproved: port tow, lead-in 4, lead-in 5, lead-in 6, starboard tow

      REJECTED at 4.5 knots with a cross current of 0.3 to starboard:
      - lead-in 6 crosses starboard tow

      Speeds tried: each 0.1 up to 10.0 knots
      Approved speeds: none
      With even spacing too: none

      """
  described = six_streamers(tangled_lengths)
  with_tool(() => {
    expect run_command("- --least-move 23", input: json.encode(described))
      == CommandResult { exit_code: 1, stdout: expected }
  })
}

test "a tangled rig gets its large moves if they leave it approved" with scenarios {
  expected = """
      As given, the lines are tangled. The rest of this report is for these new lengths.

      Winch          From mark  To mark  Pay out m
      port tow             245      245          0
      lead-in 1            480      457        -23
      lead-in 2            424      386        -38
      lead-in 3            392      350        -42
      lead-in 4            386      386          0
      lead-in 5            430      430          0
      lead-in 6            440      459         19
      starboard tow        242      242          0

      Skipped, as under 19 m: port tow, lead-in 4, lead-in 5, starboard tow

      Approved at 4.5 knots with a cross current of 0.3 to starboard.

      Rope            Marks  Length m  Least kN  Most kN  Load
      port tow          245       490      30.0     31.5   21%
      lead-in 1         457       457      28.6     30.4   34%
      lead-in 2         386       386      33.4     35.2   39%
      lead-in 3         350       350      23.9     25.7   29%
      lead-in 4         386       386      24.2     26.2   29%
      lead-in 5         430       430      25.2     27.2   30%
      lead-in 6         459       459      32.4     34.1   38%
      starboard tow     242       484      35.5     37.0   25%
      port spur       fixed        60      37.4     37.4   53%
      spreader 1-2    fixed       104      18.5     18.5   26%
      spreader 2-3    fixed       108       3.8      3.9    6%
      spreader 4-5    fixed       108       4.0      4.0    6%
      spreader 5-6    fixed       104      13.5     13.6   19%
      starboard spur  fixed        60      33.9     33.9   48%

      Position             Aft m  Starboard m   Gap m  Most kN  Load
      S1                   402.6       -219.6             20.1   45%
      S2                   368.4       -121.5  100.11     20.1   45%
      S3                   349.8        -23.1   99.44     20.1   45%
      S4                   380.0         74.9   95.80     20.1   45%
      S5                   395.5        174.7   98.56     20.1   45%
      S6                   370.6        275.1  101.85     20.1   45%
      port deflector       408.3       -279.5
      starboard deflector  361.1        334.5

      Spacing: UNEVEN, up to 4.20 m from 100 m, where 1 m is allowed
      Towing force: 230.4 kN aft, and 17.3 kN to starboard

      Speeds tried: each 0.1 up to 10.0 knots
      Approved speeds: 2.8 to 6.1 knots
      With even spacing too: none

      """
  described = six_streamers(tangled_lengths)
  with_tool(() => {
    expect run_command("- --least-move 19", input: json.encode(described))
      == CommandResult { exit_code: 1, stdout: expected }
  })
}

test "a least move changes nothing if the lengths are kept, or no better ones are found"
    with scenarios {
  set_time_limit(120s)
  options = each("--keep-lengths", "--speed 8")
  output = each("report", "plan", "rig")
  with_tool(() => {
    expect run_command("six.json {options} --print {output} --least-move 6")
      == run_command("six.json {options} --print {output}")
  })
}

test "a least move has to be more than 0, with at most three decimal places" with scenarios {
  metres = each("0", "0.000", "-1", "0.0001", "1.2345", "nan", "inf", "5m", "")
  options = each("", "--keep-lengths")
  with_tool(() => {
    result = run_command("six.json {options} --least-move={metres}")
    expect result.exit_code == 2 and result.stdout == "" and result.stderr.contains("--least-move")
  })
}

type Offset = Int where -10 <= it <= 10  // This is in steps of 2 m.
type HalfMetres = Int where 1 <= it <= 60

// Where a rig with no envelope comes in the owner's order, going by its report. Less is better.
fn rank(described: Description) -> (Bool, F64) {
  stdout = run_as_given(described).stdout
  error = stdout.lines().filter_map(line => (try line.strip_prefix("Spacing: ")).words().get(3))
  (not stdout.starts_with("Approved"), error.first()?.to_float() else F64.infinity())
}

test "all that's printed is for the large moves alone, or for none if they'd do harm" (
  offsets: [Offset; 8],
  halves: HalfMetres,
) with scenarios {
  set_time_limit(120s)
  var given = six_streamers(top_speed_knots: 0.1)
  for at, offset in offsets {
    given.ropes[at].length_m = Metres.units((usual_lengths[at] + 2 * offset) * 1000)
  }

  (input, least) = (json.encode(given), Metres.units(500 * halves))
  with_tool(() => {
    var spared = Description.read(run_command("- --print rig", input: input).stdout)
    for at, edit rope in spared.ropes {
      length = given.ropes[at].length_m
      if length - least < rope.length_m < length + least { rope.length_m = length }
    }

    printed = run_command("- --least-move {least} --print rig", input: input)
    final = Description.read(printed.stdout)
    expect rank(final) <= rank(given)
    (is_unapproved, _) = rank(spared)
    expect if is_unapproved {
      final == given
    } else {
      final == spared or (final == given and rank(spared) >= rank(given))
    }

    report = run_command("- --least-move {least}", input: input)
    kept = run_as_given(final)
    expect report.stdout.ends_with("\n\n" + kept.stdout)
    expect report.exit_code == kept.exit_code and printed.exit_code == kept.exit_code
    expect run_command("- --least-move {least} --print plan", input: input)
      == run_command("- --keep-lengths --print plan", input: printed.stdout)

    changes = report.stdout.trim_suffix(kept.stdout)
    for at, rope in final.ropes[..8] {
      drum = rope.drum else panic("it has a drum")
      rows = rows_for(rope.name, changes)
      expect rows.size == if final == given { 0 } else { 1 }
      for row in rows {
        expect drum.mark_m * (row[0].to_int() else -1) == given.ropes[at].length_m
        expect drum.mark_m * (row[1].to_int() else -1) == rope.length_m
        expect read_metres(row[2]) == rope.length_m - given.ropes[at].length_m
      }
    }
  })
}

test "ropes that are joined end to end hang in a bight together" with scenarios {
  expected = """
      NOT APPROVED at 4.5 knots with a cross current of 0.3 to starboard:
      - spreader 2-3 is slack: it hangs in a bight
      - strop 2-3 is slack: it hangs in a bight

      Rope            Marks  Length m  Least kN  Most kN  Load
      port tow          228       456      41.7     43.0   29%
      lead-in 1         440       440      25.7     27.3   30%
      lead-in 2         400       400      27.4     29.3   33%
      lead-in 3         398       398      23.1     25.1   28%
      lead-in 4         385       385      24.7     26.7   30%
      lead-in 5         442       442      24.9     27.0   30%
      lead-in 6         477       477      17.8     19.6   22%
      starboard tow     236       472      48.9     50.3   34%
      port spur       fixed        60      30.7     30.7   44%
      spreader 1-2    fixed       104      12.8     12.8   18%
      spreader 2-3    fixed        68       3.0      3.0    4%
      strop 2-3       fixed        40       3.0      3.0    4%
      spreader 4-5    fixed       108       4.5      4.6    7%
      spreader 5-6    fixed       104      14.1     14.1   20%
      starboard spur  fixed        60      30.1     30.2   43%

      Position             Aft m  Starboard m   Gap m  Most kN  Load
      S1                   383.4       -218.4             20.1   45%
      S2                   384.9       -115.1  102.99     20.1   45%
      S3                   398.0        -19.3   94.67     20.1   45%
      S4                   378.4         78.0   98.42     20.1   45%
      S5                   407.6        176.9   96.75     20.1   45%
      S6                   386.7        278.3  102.53     20.1   45%
      port deflector       372.1       -277.4
      starboard deflector  353.5        328.4
      link                 413.1        -55.6

      Spacing: UNEVEN, up to 5.33 m from 100 m, where 1 m is allowed
      Towing force: 229.4 kN aft, and 14.1 kN to starboard

      Speeds tried: each 0.1 up to 10.0 knots
      Approved speeds: none
      With even spacing too: none

      """
  described = samples.with_cut_spreader(samples.loose_spreader)
  with_tool(() => {
    expect run_as_given(described) == CommandResult { exit_code: 1, stdout: expected }
  })
}

test "ropes that meet at a junction with drag are judged one by one" with scenarios {
  expected = """
      Approved at 4.5 knots with a cross current of 0.3 to starboard.

      Rope            Marks  Length m  Least kN  Most kN  Load
      port tow          228       456      41.6     43.0   29%
      lead-in 1         440       440      25.7     27.3   30%
      lead-in 2         400       400      27.6     29.4   33%
      lead-in 3         398       398      23.3     25.3   28%
      lead-in 4         385       385      24.7     26.7   30%
      lead-in 5         442       442      24.9     27.0   30%
      lead-in 6         477       477      17.8     19.6   22%
      starboard tow     236       472      48.9     50.3   34%
      port spur       fixed        60      30.8     30.8   44%
      spreader 1-2    fixed       104      12.9     12.9   18%
      spreader 2-3    fixed        68       3.2      3.2    5%
      strop 2-3       fixed        40       3.2      3.2    5%
      spreader 4-5    fixed       108       4.5      4.6    7%
      spreader 5-6    fixed       104      14.1     14.1   20%
      starboard spur  fixed        60      30.1     30.2   43%

      Position             Aft m  Starboard m   Gap m  Most kN  Load
      S1                   383.6       -218.0             20.1   45%
      S2                   385.0       -114.6  103.02     20.1   45%
      S3                   397.9        -20.5   93.08     20.1   45%
      S4                   378.4         78.0   99.59     20.1   45%
      S5                   407.6        176.9   96.75     20.1   45%
      S6                   386.7        278.3  102.53     20.1   45%
      port deflector       372.4       -277.0
      starboard deflector  353.5        328.4
      link                 415.5        -55.9

      Spacing: UNEVEN, up to 6.92 m from 100 m, where 1 m is allowed
      Towing force: 229.7 kN aft, and 14.1 kN to starboard

      Speeds tried: each 0.1 up to 10.0 knots
      Approved speeds: 3.1 to 6.7 knots
      With even spacing too: none

      """
  var described = samples.with_cut_spreader(samples.loose_spreader)
  described.junctions[0].drag_m2 = 0.2
  with_tool(() => {
    expect run_as_given(described) == CommandResult { exit_code: 1, stdout: expected }
  })
}

test "there are moves for an overloaded rig that can be approved, though not made even"
    with scenarios {
  expected = """
      No move is as much as 1000 m.

      NOT APPROVED at 6.2 knots with a cross current of 0.3 to starboard:
      - port spur is overloaded: 88.0 kN, over its working load of 70.0
      - starboard spur is overloaded: 88.5 kN, over its working load of 70.0

      Rope            Marks  Length m  Least kN  Most kN  Load
      port tow          240       480     134.4    136.6   91%
      lead-in 1         460       460      60.3     62.9   70%
      lead-in 2         420       420      52.0     55.3   61%
      lead-in 3         400       400      44.8     48.5   54%
      lead-in 4         400       400      44.8     48.5   54%
      lead-in 5         420       420      52.1     55.3   61%
      lead-in 6         460       460      61.4     64.1   71%
      starboard tow     240       480     133.3    135.4   90%
      port spur       fixed        60      88.0     88.0  126%
      spreader 1-2    fixed       104      40.0     40.0   57%
      spreader 2-3    fixed       108      12.0     12.0   17%
      spreader 4-5    fixed       108      12.0     12.0   17%
      spreader 5-6    fixed       104      40.0     40.0   57%
      starboard spur  fixed        60      88.5     88.5  126%

      Position             Aft m  Starboard m   Gap m  Most kN  Load
      S1                   362.6       -285.2             38.1   85%
      S2                   380.6       -182.7  101.50     38.1   85%
      S3                   393.7        -78.6  103.35     38.1   85%
      S4                   384.9        116.2  195.02     38.1   85%
      S5                   361.8        218.6  103.35     38.1   85%
      S6                   334.1        318.9  101.54     38.1   85%
      port deflector       351.2       -344.6
      starboard deflector  317.8        377.1

      Spacing: UNEVEN, up to 95.02 m from 100 m, where 1 m is allowed
      Towing force: 521.4 kN aft, and 25.2 kN to starboard

      Speeds tried: each 0.1 up to 10.0 knots
      Approved speeds: 2.2 to 5.5 knots
      With even spacing too: none

      """
  described = six_streamers(speed_knots: 6.2, deflector_m2: 25.0)
  with_tool(() => {
    expect run_command("- --least-move 1000", input: json.encode(described))
      == CommandResult { exit_code: 1, stdout: expected }
  })
}

// Gives the first ropes these lengths, and takes away their drums.
fn fix_lengths(edit described: Description, lengths: [Int]) {
  for at, metres in lengths {
    (described.ropes[at].length_m, described.ropes[at].drum) = (Metres.units(1000 * metres), none)
  }
}

test "a tangled rig gets approved lengths, however far they are from even" with scenarios {
  expected = """
      As given, the lines are tangled. The rest of this report is for these new lengths.

      Winch      From mark  To mark  Pay out m
      lead-in 1         20       19        -25
      lead-in 4         20       19        -25

      Approved at 2 knots with a cross current of 0.3 to starboard.

      Rope            Marks  Length m  Least kN  Most kN  Load
      port tow        fixed       484       5.2      5.6    5%
      lead-in 1          19       475       2.3      2.7    3%
      lead-in 2       fixed       391       4.7      5.1    6%
      lead-in 3       fixed       390       4.8      5.1    6%
      lead-in 4          19       475       2.3      2.7    3%
      starboard tow   fixed       482       5.2      5.6    5%
      port spur       fixed        60       3.7      3.7    7%
      spreader 1-2    fixed       102       2.1      2.1    4%
      spreader 3-4    fixed       102       2.2      2.2    4%
      starboard spur  fixed        60       3.7      3.7    7%

      Position             Aft m  Starboard m   Gap m  Most kN  Load
      S1                   450.7       -141.4              2.8    7%
      S2                   386.7        -63.0   87.10      2.8    7%
      S3                   351.9        173.8  239.33      2.8    7%
      S4                   391.7        267.0   86.28      2.8    7%
      port deflector       442.6       -200.8
      starboard deflector  367.4        321.9

      Spacing: UNEVEN, up to 189.33 m from 50 m, where 1 m is allowed
      Towing force: 25.3 kN aft, and 3.8 kN to starboard

      Speeds tried: each 0.1 up to 10.0 knots
      Approved speeds: 1.7 to 7.4 knots
      With even spacing too: none

      """
  var described = Description.read(example_text)
  (described.speed_knots, described.spacing_m) = (2.0, 50.0)
  fix_lengths(edit described, [484, 500, 391, 390, 500, 482])
  for at in [1, 4] {
    described.ropes[at].drum = Drum { mark_m: 25, capacity_m: 525, least_m: 450 }
  }

  with_tool(() => {
    expect run_command("-", input: json.encode(described))
      == CommandResult { exit_code: 1, stdout: expected }
  })
}

test "an even setting is found that takes ropes to their very limit" with scenarios {
  expected = """
      As given, a line is slack or overloaded. The rest of this report is for these new lengths.

      Winch      From mark  To mark  Pay out m
      lead-in 1         55       58         21
      lead-in 3         42       39        -27

      Approved at 6.5 knots with a cross current of 0.3 to starboard.

      Rope            Marks  Length m  Least kN  Most kN  Load
      port tow        fixed       398     147.2    149.2   99%
      lead-in 1          58       406      34.6     37.3   41%
      lead-in 2       fixed       374      52.2     55.6   62%
      lead-in 3          39       351      49.2     53.0   59%
      lead-in 4       fixed       349      49.3     53.0   59%
      lead-in 5       fixed       373      52.1     55.5   62%
      lead-in 6       fixed       405      34.4     37.1   41%
      starboard tow   fixed       396     147.4    149.4  100%
      port spur       fixed        60      69.4     69.6   99%
      spreader 1-2    fixed       104      30.5     30.5   44%
      spreader 2-3    fixed       108       8.0      8.1   12%
      spreader 4-5    fixed       108       8.0      8.0   11%
      spreader 5-6    fixed       104      30.3     30.4   43%
      starboard spur  fixed        60      69.2     69.4   99%

      Position             Aft m  Starboard m   Gap m  Most kN  Load
      S1                   328.3       -235.5             41.8   93%
      S2                   351.4       -134.3   99.98     41.8   93%
      S3                   350.2        -34.3  100.00     41.8   93%
      S4                   344.2         65.5   99.98     41.8   93%
      S5                   337.4        165.3   99.96     41.8   93%
      S6                   305.2        263.9  100.00     41.8   93%
      port deflector       295.0       -285.8
      starboard deflector  267.2        310.8

      Spacing: even, up to 0.04 m from 100 m, where 1 m is allowed
      Towing force: 512.0 kN aft, and 23.7 kN to starboard

      Speeds tried: each 0.1 up to 10.0 knots
      Approved speeds: 2.9 to 6.5 knots
      With even spacing too: 2.9 to 6.5 knots

      """
  var described = six_streamers(speed_knots: 6.5, deflector_m2: 20.0)
  fix_lengths(edit described, [398, 385, 374, 378, 349, 373, 405, 396])
  described.ropes[1].drum = Drum { mark_m: 7, capacity_m: 420, least_m: 385 }
  described.ropes[3].drum = Drum { mark_m: 9, capacity_m: 387, least_m: 342 }
  with_tool(() => {
    expect run_command("-", input: json.encode(described))
      == CommandResult { exit_code: 0, stdout: expected }
  })
}

test "there are moves for a rig with junctions in its lead-ins" with scenarios {
  expected = """
      No move is as much as 1000 m.

      Approved at 4.5 knots with a cross current of 0.3 to starboard.

      Rope            Marks  Length m  Least kN  Most kN  Load
      port tow          240       480      60.5     61.9   41%
      lead-in 1         440       440      28.3     29.9   33%
      lead-in 2       fixed       400      26.9     28.7   32%
      lead-in 3         380       380      25.5     27.5   31%
      lead-in 4         380       380      25.2     27.1   30%
      lead-in 5         400       400      27.0     28.8   32%
      lead-in 6         440       440      29.4     31.0   34%
      starboard tow     240       480      59.3     60.7   40%
      port spur       fixed        60      58.7     58.7   84%
      spreader 1-2    fixed       104      38.4     38.4   55%
      spreader 2-3    fixed       108      26.9     26.9   38%
      spreader 4-5    fixed       108      26.9     26.9   38%
      spreader 5-6    fixed       104      38.4     38.4   55%
      starboard spur  fixed        60      59.2     59.2   85%
      spreader 3-4    fixed       108      23.8     23.8   34%
      end S1          fixed        20      28.3     28.3   31%
      end S2          fixed        20      26.8     26.9   30%
      end S3          fixed        20      25.4     25.5   28%
      end S4          fixed        20      25.1     25.2   28%
      end S5          fixed        20      26.9     27.0   30%
      end S6          fixed        20      29.4     29.4   33%

      Position             Aft m  Starboard m   Gap m  Most kN  Load
      S1                   394.1       -239.6             20.1   45%
      S2                   399.4       -135.5  103.52     20.1   45%
      S3                   399.6        -27.4  107.79     20.1   45%
      S4                   393.2         80.3  107.95     20.1   45%
      S5                   378.7        187.4  107.79     20.1   45%
      S6                   359.7        289.9  103.54     20.1   45%
      port deflector       387.5       -299.5
      starboard deflector  346.4        348.7
      link S1              379.1       -226.3
      link S2              380.9       -127.9
      link S3              379.7        -26.2
      link S4              373.6         76.5
      link S5              361.3        177.4
      link S6              346.5        274.9

      Spacing: UNEVEN, up to 12.95 m from 95 m, where 1 m is allowed
      Towing force: 266.4 kN aft, and 17.6 kN to starboard

      Speeds tried: each 0.1 up to 10.0 knots
      Approved speeds: 0.5 to 4.8 knots
      With even spacing too: none

      """
  described = samples.with_cut_lead_ins()
  with_tool(() => {
    expect run_command("- --least-move 1000", input: json.encode(described))
      == CommandResult { exit_code: 1, stdout: expected }
  })
}
