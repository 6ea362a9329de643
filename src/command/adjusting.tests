// Choosing lengths for the ship's own speed and current.
import json
import server/scenarios { CommandResult, run_command }
import ../description { Description, Drum }
import ../samples { example_text, six_streamers, six_streamers_text }
import ../winch { Length, Metres }
import ./harness { read_metres, rows_for, with_tool }

type MarkSize = Int where 100 <= it <= 3000  // These two are in millimetres.
type Spare = Int where 0 <= it <= 40_000

// Shows that better lengths were found, without tying a test to which of many they are. No drum
// holds 1,000 m, so every move is skipped. The report begins "No move is as much as 1000 m." if
// there were any, and "No better lengths were found." if not.
fn run_skipping_every_move(described: Description) -> CommandResult {
  run_command("- --least-move 1000", input: json.encode(described))
}

// Gives the first ropes these lengths, and takes away their drums.
fn fix_lengths(edit described: Description, lengths: [Int]) {
  for at, metres in lengths {
    (described.ropes[at].length_m, described.ropes[at].drum) = (Metres.units(1000 * metres), none)
  }
}

// The six streamers with two coarse drums. Their even setting takes ropes to their working loads.
fn at_their_limits() -> Description {
  var described = six_streamers(speed_knots: 6.5, deflector_m2: 20.0)
  fix_lengths(edit described, [398, 385, 374, 378, 349, 373, 405, 396])
  described.ropes[1].drum = Drum { mark_m: 7, capacity_m: 420, least_m: 385 }
  described.ropes[3].drum = Drum { mark_m: 9, capacity_m: 387, least_m: 342 }
  described
}

test "adjusts the lengths, and reports on the rig as adjusted" with scenarios {
  with_tool(() => {
    result = run_command("six.json")
    expect result.exit_code == 0
    lines = result.stdout.lines()
    expect lines[..5] == [
      "As given, a gap is 3.14 m out. The rest of this report is for these new lengths.",
      "",
      "Winch          From mark  To mark  Pay out m",
      "port tow             240      245         10",
      "lead-in 1            460      449        -11",
    ]
    expect lines[15] == "port tow          245       490      26.3     27.8   19%"
    expect lines.last_items(6) == [
      "Spacing: even, up to 0.82 m from 100 m, where 1 m is allowed",
      "Towing force: 231.8 kN aft, and 15.4 kN to starboard",
      "",
      "Speeds tried: each 0.1 up to 10.0 knots",
      "Approved speeds: 2.9 to 5.9 knots",
      "With even spacing too: 2.9 to 5.9 knots",
    ]
  })
}

test "says why it left the lengths alone" with scenarios {
  lenient = six_streamers_text.replace(`"spacing_tolerance_m": 1`, `"spacing_tolerance_m": 5`)
  with_tool(() => {
    expect run_command("-", input: lenient).stdout.starts_with("The lengths needn't change.\n")
    too_fast = run_command("six.json --speed 8")
    expect too_fast.exit_code == 1
    expect too_fast.stdout.starts_with("No better lengths were found.\n\nNOT APPROVED at 8 knots")
  })
}

test "a rig that's too fast for its streamers is reported on as it was given" with scenarios {
  expected = """
      No better lengths were found.

      NOT APPROVED at 8.1 knots with a cross current of 0.3 to starboard:
      - lead-in 1 is overloaded: 95.9 kN, over its working load of 90.0
      - lead-in 2 is overloaded: 94.8 kN, over its working load of 90.0
      - lead-in 5 is overloaded: 94.8 kN, over its working load of 90.0
      - lead-in 6 is overloaded: 97.1 kN, over its working load of 90.0
      - port spur is overloaded: 104.1 kN, over its working load of 70.0
      - starboard spur is overloaded: 104.5 kN, over its working load of 70.0
      - S1 is overloaded: 64.9 kN, over its working load of 45.0
      - S2 is overloaded: 64.9 kN, over its working load of 45.0
      - S3 is overloaded: 64.9 kN, over its working load of 45.0
      - S4 is overloaded: 64.9 kN, over its working load of 45.0
      - S5 is overloaded: 64.9 kN, over its working load of 45.0
      - S6 is overloaded: 64.9 kN, over its working load of 45.0

      Rope            Marks  Length m  Least kN  Most kN  Load
      port tow          240       480     125.3    130.0   87%
      lead-in 1         460       460      90.4     95.9  107%
      lead-in 2         420       420      88.5     94.8  105%
      lead-in 3         400       400      76.0     82.6   92%
      lead-in 4         400       400      76.0     82.6   92%
      lead-in 5         420       420      88.5     94.8  105%
      lead-in 6         460       460      91.6     97.1  108%
      starboard tow     240       480     124.2    128.8   86%
      port spur       fixed        60     104.1    104.1  149%
      spreader 1-2    fixed       104      43.8     43.8   63%
      spreader 2-3    fixed       108      11.1     11.2   16%
      spreader 4-5    fixed       108      11.1     11.2   16%
      spreader 5-6    fixed       104      43.7     43.8   63%
      starboard spur  fixed        60     104.5    104.5  149%

      Position             Aft m  Starboard m   Gap m  Most kN  Load
      S1                   397.1       -236.4             64.9  144%
      S2                   401.0       -132.8  103.39     64.9  144%
      S3                   399.6        -34.4   98.37     64.9  144%
      S4                   396.4         63.8   98.25     64.9  144%
      S5                   390.5        162.0   98.36     64.9  144%
      S6                   379.1        265.1  103.40     64.9  144%
      port deflector       388.6       -296.3
      starboard deflector  366.8        324.3

      Spacing: UNEVEN, up to 3.40 m from 100 m, where 1 m is allowed
      Towing force: 749.5 kN aft, and 27.7 kN to starboard

      Speeds tried: each 0.1 up to 10.0 knots
      Approved speeds: 3.0 to 6.6 knots
      With even spacing too: none

      """
  with_tool(() => {
    expect run_command("six.json --speed 8.1") == CommandResult { exit_code: 1, stdout: expected }
  })
}

test "a winch stops at the first mark above its least length, and the spacing stays uneven"
    with scenarios {
  expected = """
      As given, a gap is 23.28 m out. The rest of this report is for these new lengths.

      Winch      From mark  To mark  Pay out m
      lead-in 1         70       63        -35

      Approved at 4.5 knots with a cross current of 0.3 to starboard.

      Rope            Marks  Length m  Least kN  Most kN  Load
      port tow        fixed       320      11.7     13.1   11%
      lead-in 1          63       315      15.9     17.3   19%
      lead-in 2       fixed       300      17.6     19.0   21%
      starboard tow   fixed       320      10.1     11.5   10%
      port spur       fixed        60       6.2      6.2   12%
      starboard spur  fixed        60       6.6      6.6   13%

      Position             Aft m  Starboard m   Gap m  Most kN  Load
      S1                   304.4        -86.5             13.9   35%
      S2                   278.5        117.4  205.18     13.9   35%
      port deflector       289.2       -143.9
      starboard deflector  271.9        176.3

      Spacing: UNEVEN, up to 5.18 m from 200 m, where 1 m is allowed
      Towing force: 58.7 kN aft, and 3.6 kN to starboard

      Speeds tried: each 0.1 up to 6.0 knots
      Approved speeds: 2.3 to 6.0 knots
      With even spacing too: none

      """
  with_tool(() => {
    expect run_command("-", input: json.encode(samples.two_streamers()))
      == CommandResult { exit_code: 1, stdout: expected }
  })
}

test "another winch makes up for one that has reached its least length" with scenarios {
  expected = """
      As given, a gap is 37.91 m out. The rest of this report is for these new lengths.

      Winch      From mark  To mark  Pay out m
      lead-in 1         70       64        -30
      lead-in 2         87       76        -44

      Approved at 4.5 knots with a cross current of 0.3 to starboard.

      Rope            Marks  Length m  Least kN  Most kN  Load
      port tow        fixed       320      12.1     13.5   11%
      lead-in 1          64       320      15.3     16.8   19%
      lead-in 2          76       304      17.2     18.6   21%
      starboard tow   fixed       320      10.5     11.9   10%
      port spur       fixed        60       6.2      6.2   12%
      starboard spur  fixed        60       6.4      6.4   13%

      Position             Aft m  Starboard m   Gap m  Most kN  Load
      S1                   308.9        -89.0             13.9   35%
      S2                   282.0        119.4  209.71     13.9   35%
      port deflector       289.0       -145.0
      starboard deflector  271.4        177.8

      Spacing: even, up to 0.29 m from 210 m, where 0.5 m is allowed
      Towing force: 58.5 kN aft, and 3.7 kN to starboard

      Speeds tried: each 0.1 up to 6.0 knots
      Approved speeds: 2.3 to 6.0 knots
      With even spacing too: 2.3 to 6.0 knots

      """
  with_tool(() => {
    expect run_command("-", input: json.encode(samples.two_winches()))
      == CommandResult { exit_code: 0, stdout: expected }
  })
}

test "the marks to pay out fit each drum, and are all that changes in the printed rig" (
  marks: [MarkSize; 6],
  spare: [Spare; 6],
  room_to_haul: [Spare?; 6],
) with scenarios {
  set_time_limit(120s)
  lengths = [410, 370, 380, 360, 370, 410]
  var given = samples.closed_spread(lengths)
  given.top_speed_knots = 0.1
  for at, metres in lengths {
    length = metres * 1000 / marks[at] * marks[at]
    given.ropes[at].length_m = Metres.units(length)
    needed = if at == 2 { 10_000 } else { 0 }  // Little can be gained without hauling in lead-in 2.
    given.ropes[at].drum = Drum {
      mark_m: Metres.units(marks[at]),
      capacity_m: Metres.units(length + spare[at]),
      least_m: room_to_haul[at].map(room => Length(Metres.units(length - needed - room))),
    }
  }

  with_tool(() => {
    stdout = run_command("-", input: json.encode(given)).stdout
    var expected = copy given
    for at, edit rope in expected.ropes[..6] {
      drum = rope.drum else panic("it has a drum")
      [winch_row, rope_row] = rows_for(rope.name, stdout) else panic("nothing was adjusted")
      (from, to) = (winch_row[0].to_int() else -1, winch_row[1].to_int() else -1)
      expect drum.mark_m * from == rope.length_m
      expect to >= 1 and drum.mark_m * to <= drum.capacity_m
      if drum.least_m is some(least) { expect drum.mark_m * to >= least }
      expect read_metres(winch_row[2]) == drum.mark_m * (to - from)
      expect rope_row[0] == "{to}" and read_metres(rope_row[1]) == drum.mark_m * to
      rope.length_m = drum.mark_m * to
    }

    printed = run_command("- --print rig", input: json.encode(given)).stdout
    expect Description.read(printed) == expected
  })
}

test "a tangled rig gets approved lengths, however far they are from even" with scenarios {
  expected = """
      As given, the lines are tangled. The rest of this report is for these new lengths.

      Winch      From mark  To mark  Pay out m
      lead-in 1         20       19        -25
      lead-in 4         20       19        -25

      Approved at 2 knots with a cross current of 0.3 to starboard.

      Rope            Marks  Length m  Least kN  Most kN  Load
      port tow        fixed       484       5.2      5.6    5%
      lead-in 1          19       475       2.3      2.7    3%
      lead-in 2       fixed       391       4.7      5.1    6%
      lead-in 3       fixed       390       4.8      5.1    6%
      lead-in 4          19       475       2.3      2.7    3%
      starboard tow   fixed       482       5.2      5.6    5%
      port spur       fixed        60       3.7      3.7    7%
      spreader 1-2    fixed       102       2.1      2.1    4%
      spreader 3-4    fixed       102       2.2      2.2    4%
      starboard spur  fixed        60       3.7      3.7    7%

      Position             Aft m  Starboard m   Gap m  Most kN  Load
      S1                   450.7       -141.4              2.8    7%
      S2                   386.7        -63.0   87.10      2.8    7%
      S3                   351.9        173.8  239.33      2.8    7%
      S4                   391.7        267.0   86.28      2.8    7%
      port deflector       442.6       -200.8
      starboard deflector  367.4        321.9

      Spacing: UNEVEN, up to 189.33 m from 50 m, where 1 m is allowed
      Towing force: 25.3 kN aft, and 3.8 kN to starboard

      Speeds tried: each 0.1 up to 10.0 knots
      Approved speeds: 1.7 to 7.4 knots
      With even spacing too: none

      """
  var described = Description.read(example_text)
  (described.speed_knots, described.spacing_m) = (2.0, 50.0)
  fix_lengths(edit described, [484, 500, 391, 390, 500, 482])
  for at in [1, 4] {
    described.ropes[at].drum = Drum { mark_m: 25, capacity_m: 525, least_m: 450 }
  }

  with_tool(() => {
    expect run_command("-", input: json.encode(described))
      == CommandResult { exit_code: 1, stdout: expected }
  })
}

test "an even setting is found that takes ropes to their very limit" with scenarios {
  expected = """
      As given, a line is slack or overloaded. The rest of this report is for these new lengths.

      Winch      From mark  To mark  Pay out m
      lead-in 1         55       58         21
      lead-in 3         42       39        -27

      Approved at 6.5 knots with a cross current of 0.3 to starboard.

      Rope            Marks  Length m  Least kN  Most kN  Load
      port tow        fixed       398     147.2    149.2   99%
      lead-in 1          58       406      34.6     37.3   41%
      lead-in 2       fixed       374      52.2     55.6   62%
      lead-in 3          39       351      49.2     53.0   59%
      lead-in 4       fixed       349      49.3     53.0   59%
      lead-in 5       fixed       373      52.1     55.5   62%
      lead-in 6       fixed       405      34.4     37.1   41%
      starboard tow   fixed       396     147.4    149.4  100%
      port spur       fixed        60      69.4     69.6   99%
      spreader 1-2    fixed       104      30.5     30.5   44%
      spreader 2-3    fixed       108       8.0      8.1   12%
      spreader 4-5    fixed       108       8.0      8.0   11%
      spreader 5-6    fixed       104      30.3     30.4   43%
      starboard spur  fixed        60      69.2     69.4   99%

      Position             Aft m  Starboard m   Gap m  Most kN  Load
      S1                   328.3       -235.5             41.8   93%
      S2                   351.4       -134.3   99.98     41.8   93%
      S3                   350.2        -34.3  100.00     41.8   93%
      S4                   344.2         65.5   99.98     41.8   93%
      S5                   337.4        165.3   99.96     41.8   93%
      S6                   305.2        263.9  100.00     41.8   93%
      port deflector       295.0       -285.8
      starboard deflector  267.2        310.8

      Spacing: even, up to 0.04 m from 100 m, where 1 m is allowed
      Towing force: 512.0 kN aft, and 23.7 kN to starboard

      Speeds tried: each 0.1 up to 10.0 knots
      Approved speeds: 2.9 to 6.5 knots
      With even spacing too: 2.9 to 6.5 knots

      """
  described = at_their_limits()
  with_tool(() => {
    expect run_command("-", input: json.encode(described))
      == CommandResult { exit_code: 0, stdout: expected }
  })
}

test "an even setting at the very limit is found at a speed between the tenths too" with scenarios {
  expected = """
      As given, a line is slack or overloaded. The rest of this report is for these new lengths.

      Winch      From mark  To mark  Pay out m
      lead-in 1         55       58         21
      lead-in 3         42       39        -27

      Approved at 6.49 knots with a cross current of 0.3 to starboard.

      Rope            Marks  Length m  Least kN  Most kN  Load
      port tow        fixed       398     146.7    148.8   99%
      lead-in 1          58       406      34.5     37.2   41%
      lead-in 2       fixed       374      52.0     55.4   62%
      lead-in 3          39       351      49.1     52.8   59%
      lead-in 4       fixed       349      49.1     52.8   59%
      lead-in 5       fixed       373      51.9     55.4   62%
      lead-in 6       fixed       405      34.3     37.0   41%
      starboard tow   fixed       396     147.0    149.0   99%
      port spur       fixed        60      69.2     69.4   99%
      spreader 1-2    fixed       104      30.4     30.4   43%
      spreader 2-3    fixed       108       8.0      8.1   12%
      spreader 4-5    fixed       108       8.0      8.0   11%
      spreader 5-6    fixed       104      30.2     30.3   43%
      starboard spur  fixed        60      69.0     69.1   99%

      Position             Aft m  Starboard m   Gap m  Most kN  Load
      S1                   328.3       -235.5             41.7   93%
      S2                   351.4       -134.3   99.98     41.7   93%
      S3                   350.2        -34.3  100.00     41.7   93%
      S4                   344.2         65.5   99.98     41.7   93%
      S5                   337.4        165.3   99.96     41.7   93%
      S6                   305.2        263.9  100.00     41.7   93%
      port deflector       295.0       -285.7
      starboard deflector  267.2        310.8

      Spacing: even, up to 0.04 m from 100 m, where 1 m is allowed
      Towing force: 510.5 kN aft, and 23.7 kN to starboard

      Speeds tried: each 0.1 up to 10.0 knots
      Approved speeds: 2.9 to 6.5 knots
      With even spacing too: 2.9 to 6.5 knots

      """
  with_tool(() => {
    expect run_command("- --speed 6.49", input: json.encode(at_their_limits()))
      == CommandResult { exit_code: 0, stdout: expected }
  })
}

test "better lengths are found for an overloaded rig that can be approved, though not made even"
    with scenarios {
  expected = """
      No move is as much as 1000 m.

      NOT APPROVED at 6.2 knots with a cross current of 0.3 to starboard:
      - port spur is overloaded: 88.0 kN, over its working load of 70.0
      - starboard spur is overloaded: 88.5 kN, over its working load of 70.0

      Rope            Marks  Length m  Least kN  Most kN  Load
      port tow          240       480     134.4    136.6   91%
      lead-in 1         460       460      60.3     62.9   70%
      lead-in 2         420       420      52.0     55.3   61%
      lead-in 3         400       400      44.8     48.5   54%
      lead-in 4         400       400      44.8     48.5   54%
      lead-in 5         420       420      52.1     55.3   61%
      lead-in 6         460       460      61.4     64.1   71%
      starboard tow     240       480     133.3    135.4   90%
      port spur       fixed        60      88.0     88.0  126%
      spreader 1-2    fixed       104      40.0     40.0   57%
      spreader 2-3    fixed       108      12.0     12.0   17%
      spreader 4-5    fixed       108      12.0     12.0   17%
      spreader 5-6    fixed       104      40.0     40.0   57%
      starboard spur  fixed        60      88.5     88.5  126%

      Position             Aft m  Starboard m   Gap m  Most kN  Load
      S1                   362.6       -285.2             38.1   85%
      S2                   380.6       -182.7  101.50     38.1   85%
      S3                   393.7        -78.6  103.35     38.1   85%
      S4                   384.9        116.2  195.02     38.1   85%
      S5                   361.8        218.6  103.35     38.1   85%
      S6                   334.1        318.9  101.54     38.1   85%
      port deflector       351.2       -344.6
      starboard deflector  317.8        377.1

      Spacing: UNEVEN, up to 95.02 m from 100 m, where 1 m is allowed
      Towing force: 521.4 kN aft, and 25.2 kN to starboard

      Speeds tried: each 0.1 up to 10.0 knots
      Approved speeds: 2.2 to 5.5 knots
      With even spacing too: none

      """
  described = six_streamers(speed_knots: 6.2, deflector_m2: 25.0)
  with_tool(() => {
    expect run_skipping_every_move(described) == CommandResult { exit_code: 1, stdout: expected }
  })
}

test "better lengths are found for a rig with junctions in its lead-ins" with scenarios {
  expected = """
      No move is as much as 1000 m.

      Approved at 4.5 knots with a cross current of 0.3 to starboard.

      Rope            Marks  Length m  Least kN  Most kN  Load
      port tow          240       480      60.5     61.9   41%
      lead-in 1         440       440      28.3     29.9   33%
      lead-in 2       fixed       400      26.9     28.7   32%
      lead-in 3         380       380      25.5     27.5   31%
      lead-in 4         380       380      25.2     27.1   30%
      lead-in 5         400       400      27.0     28.8   32%
      lead-in 6         440       440      29.4     31.0   34%
      starboard tow     240       480      59.3     60.7   40%
      port spur       fixed        60      58.7     58.7   84%
      spreader 1-2    fixed       104      38.4     38.4   55%
      spreader 2-3    fixed       108      26.9     26.9   38%
      spreader 4-5    fixed       108      26.9     26.9   38%
      spreader 5-6    fixed       104      38.4     38.4   55%
      starboard spur  fixed        60      59.2     59.2   85%
      spreader 3-4    fixed       108      23.8     23.8   34%
      end S1          fixed        20      28.3     28.3   31%
      end S2          fixed        20      26.8     26.9   30%
      end S3          fixed        20      25.4     25.5   28%
      end S4          fixed        20      25.1     25.2   28%
      end S5          fixed        20      26.9     27.0   30%
      end S6          fixed        20      29.4     29.4   33%

      Position             Aft m  Starboard m   Gap m  Most kN  Load
      S1                   394.1       -239.6             20.1   45%
      S2                   399.4       -135.5  103.52     20.1   45%
      S3                   399.6        -27.4  107.79     20.1   45%
      S4                   393.2         80.3  107.95     20.1   45%
      S5                   378.7        187.4  107.79     20.1   45%
      S6                   359.7        289.9  103.54     20.1   45%
      port deflector       387.5       -299.5
      starboard deflector  346.4        348.7
      link S1              379.1       -226.3
      link S2              380.9       -127.9
      link S3              379.7        -26.2
      link S4              373.6         76.5
      link S5              361.3        177.4
      link S6              346.5        274.9

      Spacing: UNEVEN, up to 12.95 m from 95 m, where 1 m is allowed
      Towing force: 266.4 kN aft, and 17.6 kN to starboard

      Speeds tried: each 0.1 up to 10.0 knots
      Approved speeds: 0.5 to 4.8 knots
      With even spacing too: none

      """
  described = samples.with_cut_lead_ins()
  with_tool(() => {
    expect run_skipping_every_move(described) == CommandResult { exit_code: 1, stdout: expected }
  })
}

test "a rig with rings in its spreaders gets the first search's setting, if that works"
    with scenarios {
  expected = """
      As given, a gap is 5.05 m out. The rest of this report is for these new lengths.

      Winch          From mark  To mark  Pay out m
      port tow             240      240          0
      lead-in 1            460      451         -9
      lead-in 2            420      429          9
      lead-in 3            400      414         14
      lead-in 4            400      413         13
      lead-in 5            420      428          8
      lead-in 6            460      449        -11
      starboard tow        240      242          4

      Approved at 4.5 knots with a cross current of 0.3 to starboard.

      Rope            Marks  Length m  Least kN  Most kN  Load
      port tow          240       480      34.6     36.0   24%
      lead-in 1         451       451      34.8     36.5   41%
      lead-in 2         429       429      25.1     27.1   30%
      lead-in 3         414       414      23.4     25.6   28%
      lead-in 4         413       413      23.4     25.6   28%
      lead-in 5         428       428      25.0     27.0   30%
      lead-in 6         449       449      39.6     41.3   46%
      starboard tow     242       484      29.9     31.3   21%
      port spur       fixed        60      34.1     34.1   49%
      spreader 1-2    fixed       104      12.5     12.5   18%
      spreader 2-3    fixed        71       3.3      3.4    5%
      spreader 4-5    fixed        71       3.4      3.4    5%
      spreader 5-6    fixed       104      12.5     12.5   18%
      starboard spur  fixed        60      36.9     36.9   53%
      strop 2-3       fixed        40       3.3      3.4    5%
      strop 4-5       fixed        40       3.4      3.4    5%

      Position             Aft m  Starboard m   Gap m  Most kN  Load
      S1                   393.7       -224.4             20.1   45%
      S2                   412.7       -122.8  100.11     20.1   45%
      S3                   413.9        -22.5   99.99     20.1   45%
      S4                   407.0         77.3  100.09     20.1   45%
      S5                   392.5        176.6  100.03     20.1   45%
      S6                   359.2        274.5   99.89     20.1   45%
      port deflector       394.3       -284.5
      starboard deflector  358.5        334.7
      ring 2-3             432.7        -57.3
      ring 4-5             416.0        144.7

      Spacing: even, up to 0.11 m from 100 m, where 1 m is allowed
      Towing force: 231.9 kN aft, and 15.3 kN to starboard

      Speeds tried: each 0.1 up to 7.0 knots
      Approved speeds: 1.4 to 6.2 knots
      With even spacing too: 1.4 to 6.2 knots

      """
  with_tool(() => {
    expect run_command("-", input: json.encode(samples.with_long_spreaders(111)))
      == CommandResult { exit_code: 0, stdout: expected }
  })
}
