// Judging an envelope, and then choosing lengths for one.
import json
import server/scenarios { CommandResult, run_command }
import ../description { Description, EnvelopeEntry, Knots }
import ../samples { even_lengths, six_streamers }
import ../winch { Length }
import ./harness { run_as_given, with_tool }

type SpeedTenths = Int where 15 <= it <= 65
type CurrentTenths = Int where -10 <= it <= 10

// How the report begins for the six streamers at their even lengths.
const even_six_figures = """
    Approved at 4.5 knots with a cross current of 0.3 to starboard.

    Rope            Marks  Length m  Least kN  Most kN  Load
    port tow          245       490      26.3     27.8   19%
    lead-in 1         449       449      42.9     44.6   50%
    lead-in 2         428       428      24.5     26.5   29%
    lead-in 3         394       394      23.9     25.9   29%
    lead-in 4         395       395      23.9     25.9   29%
    lead-in 5         429       429      24.5     26.5   29%
    lead-in 6         450       450      43.1     44.7   50%
    starboard tow     245       490      26.2     27.7   18%
    port spur       fixed        60      39.5     39.5   56%
    spreader 1-2    fixed       104      13.1     13.1   19%
    spreader 2-3    fixed       108       3.8      3.8    5%
    spreader 4-5    fixed       108       3.8      3.8    5%
    spreader 5-6    fixed       104      13.1     13.1   19%
    starboard spur  fixed        60      39.6     39.6   57%

    Position             Aft m  Starboard m   Gap m  Most kN  Load
    S1                   392.3       -223.6             20.1   45%
    S2                   411.9       -122.0  100.05     20.1   45%
    S3                   393.8        -23.8   99.18     20.1   45%
    S4                   388.9         76.2  100.16     20.1   45%
    S5                   393.8        176.0   99.20     20.1   45%
    S6                   361.0        274.1  100.07     20.1   45%
    port deflector       403.7       -282.7
    starboard deflector  364.7        334.1


    """

test "the report ends with the envelope, and a rig that works is left alone" with scenarios {
  envelope = EnvelopeEntry {
    speed_knots: (4.2, 4.8),
    cross_current_knots: (-0.3, 0.3),
    spacing_tolerance_m: 2.0,
  }

  described = six_streamers(even_lengths, top_speed_knots: 7, envelope: envelope)
  ending = """
      Spacing: even, up to 0.82 m from 100 m, where 1 m is allowed
      Towing force: 231.8 kN aft, and 15.4 kN to starboard

      Speeds tried: each 0.1 up to 7.0 knots
      Approved speeds: 2.9 to 5.9 knots
      With even spacing too: 2.9 to 5.9 knots

      Envelope, where spacing may be 2 m out:
      Current          Approved          Even too  Gap out m  Most load
      -0.3     4.2 to 4.8 knots  4.2 to 4.8 knots       0.83        65%
      -0.2     4.2 to 4.8 knots  4.2 to 4.8 knots       0.83        65%
      -0.1     4.2 to 4.8 knots  4.2 to 4.8 knots       0.83        64%
      0.0      4.2 to 4.8 knots  4.2 to 4.8 knots       0.82        64%
      0.1      4.2 to 4.8 knots  4.2 to 4.8 knots       0.82        64%
      0.2      4.2 to 4.8 knots  4.2 to 4.8 knots       0.82        64%
      0.3      4.2 to 4.8 knots  4.2 to 4.8 knots       0.82        64%

      The envelope holds at 49 of 49 points.

      """
  with_tool(() => {
    expect run_command("-", input: json.encode(described)) == CommandResult {
      exit_code: 0,
      stdout: "The lengths needn't change.\n\n" + even_six_figures + ending,
    }
  })
}

test "an envelope that fails has its first and last unapproved points explained" with scenarios {
  envelope = EnvelopeEntry { speed_knots: (3.6, 3.9), cross_current_knots: (-0.8, -0.2) }
  var described = six_streamers(even_lengths, top_speed_knots: 7, envelope: envelope)
  described.spacing_tolerance_m = 0.84
  ending = """
      Spacing: even, up to 0.82 m from 100 m, where 0.84 m is allowed
      Towing force: 231.8 kN aft, and 15.4 kN to starboard

      Speeds tried: each 0.1 up to 7.0 knots
      Approved speeds: 2.9 to 5.9 knots
      With even spacing too: 2.9 to 5.9 knots

      Envelope, where spacing may be 0.84 m out:
      Current          Approved          Even too  Gap out m  Most load
      -0.8                 none              none          -          -
      -0.7                 none              none          -          -
      -0.6                 none              none          -          -
      -0.5     3.6 to 3.9 knots              none       0.85        44%
      -0.4     3.6 to 3.9 knots  3.8 to 3.9 knots       0.84        43%
      -0.3     3.6 to 3.9 knots  3.6 to 3.9 knots       0.84        43%
      -0.2     3.6 to 3.9 knots  3.6 to 3.9 knots       0.83        43%

      The envelope FAILS at 18 of 28 points: 12 not approved, and 6 uneven.
      REJECTED at 3.6 knots with a cross current of 0.8 to port:
      - port tow crosses lead-in 1
      REJECTED at 3.9 knots with a cross current of 0.6 to port:
      - port tow crosses lead-in 1

      """
  with_tool(() => {
    expect run_as_given(described)
      == CommandResult { exit_code: 1, stdout: even_six_figures + ending }
  })
}

test "the only unapproved point is explained once, and left out of its row's figures"
    with scenarios {
  envelope = EnvelopeEntry { speed_knots: (5.8, 6), cross_current_knots: (0, 0) }
  described = six_streamers(even_lengths, top_speed_knots: 7, envelope: envelope)
  with_tool(() => {
    lines = run_as_given(described).stdout.lines()
    expect lines.last_items(5) == [
      "0.0      5.8 to 5.9 knots  5.8 to 5.9 knots       0.81        97%",
      "",
      "The envelope FAILS at 1 of 3 points: 1 not approved, and 0 uneven.",
      "NOT APPROVED at 6 knots with no cross current:",
      "- port spur is overloaded: 70.2 kN, over its working load of 70.0",
    ]
  })
}

test "a current on the command line moves only the ship's own" with scenarios {
  envelope = EnvelopeEntry { speed_knots: (4.5, 4.5), cross_current_knots: (0, 0) }
  described = six_streamers(even_lengths, top_speed_knots: 7, envelope: envelope)
  expected = """
      REJECTED at 4.5 knots with a cross current of 1.2 to port:
      - port tow crosses lead-in 1

      Speeds tried: each 0.1 up to 7.0 knots
      Approved speeds: none
      With even spacing too: none

      Envelope, where spacing may be 1 m out:
      Current   Approved   Even too  Gap out m  Most load
      0.0      4.5 knots  4.5 knots       0.82        57%

      The envelope holds at 1 of 1 points.

      """
  with_tool(() => {
    expect run_command("- --keep-lengths --current -1.2", input: json.encode(described))
      == CommandResult { exit_code: 1, stdout: expected }
  })
}

test "each point is judged as it would be if it were the ship's own" (
  speed: SpeedTenths,
  current: CurrentTenths,
) with scenarios {
  set_time_limit(120s)
  (slow, fast) = (Knots.units(speed), Knots.units(speed + 1))
  (low, high) = (Knots.units(current), Knots.units(current + 1))
  envelope = EnvelopeEntry {
    speed_knots: (slow, fast),
    cross_current_knots: (low, high),
    spacing_tolerance_m: 0.83,
  }

  var described = six_streamers(even_lengths, top_speed_knots: 7, envelope: envelope)
  described.spacing_tolerance_m = 0.1
  alone = json.encode(Description { ..described, envelope: none, spacing_tolerance_m: 0.83 })
  with_tool(() => {
    var failed = 0
    for (knots, across) in [(slow, low), (fast, low), (slow, high), (fast, high)] {
      command = "- --keep-lengths --print rig --speed {knots} --current {across}"
      if run_command(command, input: alone).exit_code != 0 { failed += 1 }
    }

    words = if failed == 0 { "holds at 4" } else { "FAILS at {failed}" }
    expect run_as_given(described).stdout.contains("\nThe envelope {words} of 4 points")
  })
}

test "an even rig is adjusted until its whole envelope holds" with scenarios {
  expected = """
      As given, a gap is 0.01 m out, and the envelope fails at 7 of 35 points. The rest of this report is for these new lengths.

      Winch      From mark  To mark  Pay out m
      lead-in 1         51       52          6
      lead-in 2         53       52         -6

      Approved at 4.5 knots with a cross current of 0.3 to starboard.

      Rope            Marks  Length m  Least kN  Most kN  Load
      port tow        fixed       320      11.4     12.8   11%
      lead-in 1          52       312      16.2     17.7   89%
      lead-in 2          52       312      16.4     17.8   90%
      starboard tow   fixed       320      11.3     12.7   11%
      port spur       fixed        60       6.2      6.2   12%
      starboard spur  fixed        60       6.2      6.2   12%

      Position             Aft m  Starboard m   Gap m  Most kN  Load
      S1                   301.7        -85.1             13.9   35%
      S2                   288.8        123.9  209.42     13.9   35%
      port deflector       289.4       -143.2
      starboard deflector  270.3        180.3

      Spacing: even, up to 0.08 m from 209.5 m, where 0.5 m is allowed
      Towing force: 58.7 kN aft, and 3.9 kN to starboard

      Speeds tried: each 0.1 up to 6.0 knots
      Approved speeds: 2.2 to 4.7 knots
      With even spacing too: 2.2 to 4.7 knots

      Envelope, where spacing may be 0.5 m out:
      Current          Approved          Even too  Gap out m  Most load
      -0.3     4.3 to 4.7 knots  4.3 to 4.7 knots       0.09        98%
      -0.2     4.3 to 4.7 knots  4.3 to 4.7 knots       0.07        97%
      -0.1     4.3 to 4.7 knots  4.3 to 4.7 knots       0.05        97%
      0.0      4.3 to 4.7 knots  4.3 to 4.7 knots       0.04        97%
      0.1      4.3 to 4.7 knots  4.3 to 4.7 knots       0.05        97%
      0.2      4.3 to 4.7 knots  4.3 to 4.7 knots       0.07        97%
      0.3      4.3 to 4.7 knots  4.3 to 4.7 knots       0.09        98%

      The envelope holds at 35 of 35 points.

      """
  with_tool(() => {
    expect run_command("-", input: json.encode(samples.overloaded_when_fast()))
      == CommandResult { exit_code: 0, stdout: expected }
  })
}

test "an envelope is covered though the first search's setting hides a bight" with scenarios {
  expected = """
      As given, a line is slack or overloaded, and the envelope fails at 6 of 6 points. The rest of this report is for these new lengths.

      Winch          From mark  To mark  Pay out m
      port tow             240      260         40
      lead-in 1            460      478         18
      lead-in 2            420      457         37
      lead-in 3            400      465         65
      lead-in 4            400      355        -45
      lead-in 5            420      409        -11
      lead-in 6            460      432        -28
      starboard tow        240      214        -52

      Approved at 4.5 knots with a cross current of 0.3 to starboard.

      Rope            Marks  Length m  Least kN  Most kN  Load
      port tow          260       520      26.3     27.9   19%
      lead-in 1         478       478      43.2     44.9   50%
      lead-in 2         457       457      25.6     27.7   31%
      lead-in 3         465       465      22.9     25.3   28%
      lead-in 4         355       355      24.1     25.9   29%
      lead-in 5         409       409      24.0     25.9   29%
      lead-in 6         432       432      19.2     20.8   23%
      starboard tow     214       428      49.8     51.1   34%
      port spur       fixed        60      39.4     39.4   56%
      spreader 1-2    fixed       104      12.8     12.8   18%
      spreader 2-3    fixed        75       3.4      3.5    5%
      spreader 4-5    fixed        75       3.5      3.5    5%
      spreader 5-6    fixed       104      12.3     12.3   18%
      starboard spur  fixed        60      28.7     28.7   41%
      strop 2-3       fixed        40       3.4      3.4    5%
      strop 4-5       fixed        40       3.5      3.5    5%

      Position             Aft m  Starboard m   Gap m  Most kN  Load
      S1                   418.8       -235.6             20.1   45%
      S2                   438.6       -134.1   99.96     20.1   45%
      S3                   464.5        -32.1   99.97     20.1   45%
      S4                   351.0         60.4   99.94     20.1   45%
      S5                   377.9        162.5  100.06     20.1   45%
      S6                   345.3        260.6  100.04     20.1   45%
      port deflector       430.5       -294.6
      starboard deflector  311.1        310.1
      ring 2-3             474.3        -70.3
      ring 4-5             387.0        124.1

      Spacing: even, up to 0.06 m from 100 m, where 1 m is allowed
      Towing force: 230.1 kN aft, and 17.1 kN to starboard

      Speeds tried: each 0.1 up to 7.0 knots
      Approved speeds: 1.4 to 6.0 knots
      With even spacing too: 1.4 to 6.0 knots

      Envelope, where spacing may be 1 m out:
      Current          Approved          Even too  Gap out m  Most load
      0.1      4.4 to 4.5 knots  4.4 to 4.5 knots       0.09        56%
      0.2      4.4 to 4.5 knots  4.4 to 4.5 knots       0.08        56%
      0.3      4.4 to 4.5 knots  4.4 to 4.5 knots       0.06        56%

      The envelope holds at 6 of 6 points.

      """
  var described = samples.with_long_spreaders(115)
  described.envelope = EnvelopeEntry { speed_knots: (4.4, 4.5), cross_current_knots: (0.1, 0.3) }
  with_tool(() => {
    expect run_command("-", input: json.encode(described))
      == CommandResult { exit_code: 0, stdout: expected }
  })
}

test "approving more points comes before even spacing" with scenarios {
  var described = samples.overloaded_when_fast()
  described.ropes[2].drum = none
  if edit described.envelope is some(entry) { entry.spacing_tolerance_m = 4.0 }
  expected = """
      As given, a gap is 0.01 m out, and the envelope fails at 7 of 35 points. The rest of this report is for these new lengths.

      Winch      From mark  To mark  Pay out m
      lead-in 1         51       52          6

      Approved at 4.5 knots with a cross current of 0.3 to starboard.

      Rope            Marks  Length m  Least kN  Most kN  Load
      port tow        fixed       320      11.4     12.8   11%
      lead-in 1          52       312      16.2     17.7   89%
      lead-in 2       fixed       318      15.7     17.2   86%
      starboard tow   fixed       320      11.8     13.2   11%
      port spur       fixed        60       6.2      6.2   12%
      starboard spur  fixed        60       6.2      6.2   12%

      Position             Aft m  Starboard m   Gap m  Most kN  Load
      S1                   301.7        -85.1             13.9   35%
      S2                   293.8        127.4  212.60     13.9   35%
      port deflector       289.4       -143.2
      starboard deflector  269.7        181.7

      Spacing: UNEVEN, up to 3.10 m from 209.5 m, where 0.5 m is allowed
      Towing force: 58.5 kN aft, and 3.9 kN to starboard

      Speeds tried: each 0.1 up to 6.0 knots
      Approved speeds: 2.3 to 4.7 knots
      With even spacing too: none

      Envelope, where spacing may be 4 m out:
      Current          Approved          Even too  Gap out m  Most load
      -0.3     4.3 to 4.7 knots  4.3 to 4.7 knots       3.13        98%
      -0.2     4.3 to 4.7 knots  4.3 to 4.7 knots       3.15        97%
      -0.1     4.3 to 4.7 knots  4.3 to 4.7 knots       3.16        97%
      0.0      4.3 to 4.7 knots  4.3 to 4.7 knots       3.16        97%
      0.1      4.3 to 4.7 knots  4.3 to 4.7 knots       3.15        97%
      0.2      4.3 to 4.7 knots  4.3 to 4.7 knots       3.13        97%
      0.3      4.3 to 4.7 knots  4.3 to 4.7 knots       3.11        97%

      The envelope holds at 35 of 35 points.

      """
  with_tool(() => {
    expect run_command("-", input: json.encode(described))
      == CommandResult { exit_code: 1, stdout: expected }
  })
}

test "even spacing at the ship's own comes before a smaller error in the envelope" with scenarios {
  expected = """
      As given, a gap is 0.28 m out, and the envelope fails at 9 of 13 points. The rest of this report is for these new lengths.

      Winch      From mark  To mark  Pay out m
      lead-in 1        647      648        0.5

      Approved at 4.5 knots with a cross current of 0.6 to starboard.

      Rope            Marks  Length m  Least kN  Most kN  Load
      port tow        fixed       320      12.6     14.0   12%
      lead-in 1         648       324      14.9     16.5   18%
      lead-in 2       fixed       300      17.9     19.4   22%
      starboard tow   fixed       320      10.2     11.6   10%
      port spur       fixed        60       6.3      6.3   13%
      starboard spur  fixed        60       6.7      6.7   13%

      Position             Aft m  Starboard m   Gap m  Most kN  Load
      S1                   317.3        -70.4             14.0   35%
      S2                   270.7        135.2  209.99     14.0   35%
      port deflector       296.7       -126.2
      starboard deflector  260.9        193.7

      Spacing: even, up to 0.01 m from 210 m, where 0.25 m is allowed
      Towing force: 58.7 kN aft, and 7.5 kN to starboard

      Speeds tried: each 0.1 up to 6.0 knots
      Approved speeds: 2.2 to 6.0 knots
      With even spacing too: 2.8 to 6.0 knots

      Envelope, where spacing may be 0.25 m out:
      Current   Approved   Even too  Gap out m  Most load
      -0.6     4.5 knots       none       0.32        35%
      -0.5     4.5 knots  4.5 knots       0.24        35%
      -0.4     4.5 knots  4.5 knots       0.17        35%
      -0.3     4.5 knots  4.5 knots       0.11        35%
      -0.2     4.5 knots  4.5 knots       0.06        35%
      -0.1     4.5 knots  4.5 knots       0.02        35%
      0.0      4.5 knots  4.5 knots       0.01        34%
      0.1      4.5 knots  4.5 knots       0.04        35%
      0.2      4.5 knots  4.5 knots       0.05        35%
      0.3      4.5 knots  4.5 knots       0.05        35%
      0.4      4.5 knots  4.5 knots       0.04        35%
      0.5      4.5 knots  4.5 knots       0.02        35%
      0.6      4.5 knots  4.5 knots       0.01        35%

      The envelope FAILS at 1 of 13 points: 0 not approved, and 1 uneven.

      """
  with_tool(() => {
    expect run_command("-", input: json.encode(samples.uneven_when_reversed()))
      == CommandResult { exit_code: 1, stdout: expected }
  })
}
