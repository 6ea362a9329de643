// The text that the engineer reads.
import unicode
import ./approval { Fault, Verdict }
import ./envelope { Outcome }
import ./moves { Adjustment, SmallMoves }
import ./rig { Rig, Rope }
import ./shape { Line, Shape }
import ./speeds { Band, Speeds }
import ./winch { Metres }

// One line that sums up the verdict, followed by one for each fault.
pub fn summary(rig: Rig, verdict: Verdict) -> List<Text> {
  speed = "{rig.survey.speed} knots {current_words(rig.survey.cross_current)}"
  match verdict {
    :approved(_) => ["Approved at {speed}."]
    :unsolved => ["NOT APPROVED at {speed}: no steady shape was found."]
    :strained(shape, faults) => ["NOT APPROVED at {speed}:"] + fault_lines(rig, shape, faults)
    :rejected(shape, faults) => ["REJECTED at {speed}:"] + fault_lines(rig, shape, faults)
  }
}

fn current_words(knots: F64) -> Text {
  if knots == 0.0 { return "with no cross current" }
  "with a cross current of {knots.abs()} to {side_word(knots)}"
}

fn side_word(to_starboard: F64) -> Str {
  if to_starboard < 0.0 { "port" } else { "starboard" }
}

fn fault_lines(rig: Rig, shape: Shape, faults: [Fault]) -> List<Text> {
  faults.map(fault => "- {fault_words(rig, shape, fault)}")
}

fn fault_words(rig: Rig, shape: Shape, fault: Fault) -> Text {
  match fault {
    :out_of_order(at) => "{rig.streamers[at].name} isn't to port of {rig.streamers[at + 1].name}"
    :crossing(first, second) => "{rig.line_name(first)} crosses {rig.line_name(second)}"
    :out_of_reach(line) =>
      "{rig.line_name(line)} reaches over 1,000 km, too far to test for crossings"
    :slack(at) => {
      minimum = kilonewtons(rig.ropes[at].cable.min_tension)
      "{rig.line_name(at)} is slack: {kilonewtons(shape.ropes[at].least_tension)} kN, under its minimum of {minimum}"
    }
    :bight(at) => "{rig.line_name(at)} is slack: it hangs in a bight"
    :rope_overloaded(at) => {
      overload_words(rig.line_name(at), shape.ropes[at], rig.ropes[at].cable.working_load)
    }
    :streamer_overloaded(at) => {
      streamer = rig.streamers[at]
      overload_words(streamer.name, shape.streamers[at], streamer.cable.working_load)
    }
  }
}

fn overload_words(name: Str, line: Line, working_load: F64) -> Text {
  tension = kilonewtons(line.most_tension)
  "{name} is overloaded: {tension} kN, over its working load of {kilonewtons(working_load)}"
}

// The figures for a shape. A rejected shape has none, since no gear would lie that way.
pub fn figures(rig: Rig, verdict: Verdict) -> List<Text> {
  match verdict {
    :unsolved | :rejected(_, _) => []
    :strained(shape, _) | :approved(shape) => [
      rope_table(rig, shape),
      position_table(rig, shape),
      spacing_line(rig, shape) + towing_line(shape),
    ]
  }
}

fn rope_table(rig: Rig, shape: Shape) -> Text {
  var rows: List<List<Text>> = [["Rope", "Marks", "Length m", "Least kN", "Most kN", "Load"]]
  for at, rope in rig.ropes {
    line = shape.ropes[at]
    rows.push([
      rope.name,
      marks_cell(rope),
      metres(rope.length()),
      kilonewtons(line.least_tension),
      kilonewtons(line.most_tension),
      load_cell(line.load(rope.cable)),
    ])
  }

  table_text(rows)
}

fn marks_cell(rope: Rope) -> Text {
  match rope.payout {
    :fixed(_) => "fixed"
    :winched(winch) => "{winch.marks()}"
  }
}

fn position_table(rig: Rig, shape: Shape) -> Text {
  var rows: List<List<Text>> = [["Position", "Aft m", "Starboard m", "Gap m", "Most kN", "Load"]]
  for at, streamer in rig.streamers {
    rows.push(
      position_cells(rig, shape, streamer.head) + [
        if at == 0 { "" } else { rounded(shape.gaps()[at - 1], 2) },
        kilonewtons(shape.streamers[at].most_tension),
        load_cell(shape.streamers[at].load(streamer.cable)),
      ]
    )
  }

  for at, joint in rig.joints {
    is_head = rig.streamers.any(streamer => streamer.head == at)
    if joint.fixed_at is none and not is_head { rows.push(position_cells(rig, shape, at)) }
  }

  table_text(rows)
}

fn position_cells(rig: Rig, shape: Shape, joint: Size) -> List<Text> {
  [rig.joints[joint].name, rounded(shape.places[joint].x, 1), rounded(shape.places[joint].y, 1)]
}

fn spacing_line(rig: Rig, shape: Shape) -> Text {
  word = if shape.is_even(rig.survey) { "even" } else { "UNEVEN" }
  error = rounded(shape.spacing_error(rig.survey.spacing), 2)
  "Spacing: {word}, up to {error} m from {rig.survey.spacing} m, where {rig.survey.spacing_tolerance} m is allowed\n"
}

fn towing_line(shape: Shape) -> Text {
  force = shape.towing_force
  sideways = kilonewtons(force.y.abs())
  if sideways == "0.0" { return "Towing force: {kilonewtons(force.x)} kN aft\n" }
  "Towing force: {kilonewtons(force.x)} kN aft, and {sideways} kN to {side_word(force.y)}\n"
}

fn table_text(rows: [List<Text>]) -> Text {
  unicode.format_table(rows, [:left, :right, :right, :right, :right, :right])
}

fn load_cell(percentage: F64) -> Text { "{rounded(percentage, 0)}%" }

fn metres(length: Metres) -> Text { length.text().without_trailing_zeros() }

fn kilonewtons(newtons: F64) -> Text { rounded(newtons / 1000.0, 1) }

// Adding zero turns -0.0 into 0.0.
fn rounded(value: F64, places: u8) -> Text { (value.round_to(places) + 0.0).to_fixed(places) }

fn speed_lines(rig: Rig, found: Speeds) -> Text {
  """
    Speeds tried: each 0.1 up to {rig.survey.top_speed} knots
    Approved speeds: {band_words(found.approved)}
    With even spacing too: {band_words(found.even)}

    """
}

fn band_words(bands: [Band]) -> Text {
  if bands.is_empty() { return "none" }
  words = bands.map(band => {
    (low, high) = (speeds.knots(band.low).to_fixed(1), speeds.knots(band.high).to_fixed(1))
    if band.low == band.high { low } else { "{low} to {high}" }
  })

  "{words.join(", ")} knots"
}

expect band_words([Band { low: 3, high: 10 }, Band { low: 42, high: 42 }])
  == "0.3 to 1.0, 4.2 knots"

fn envelope_table(tolerance: F64, outcomes: [Outcome]) -> Text {
  var rows: List<List<Text>> = [["Current", "Approved", "Even too", "Gap out m", "Most load"]]
  for row in outcomes.chunks_by(outcome => outcome.point.current) { rows.push(envelope_row(row)) }
  "Envelope, where spacing may be {tolerance} m out:\n" + table_text(rows)
}

// `outcomes` are those for one current.
fn envelope_row(outcomes: [Outcome]) -> List<Text> {
  var approved = List<Band>(), even = List<Band>()
  for outcome in outcomes {
    if outcome.is_approved() { speeds.include(edit approved, outcome.point.speed) }
    if outcome.holds() { speeds.include(edit even, outcome.point.speed) }
  }

  found = outcomes.filter_map(outcome => outcome.figures)
  [
    speeds.knots(outcomes[0].point.current).to_fixed(1),
    band_words(approved),
    band_words(even),
    found.map(each => each.spacing_error).max().map(error => rounded(error, 2)) else "-",
    found.map(each => each.most_load).max().map(load => load_cell(load)) else "-",
  ]
}

fn envelope_verdict(outcomes: [Outcome]) -> Text {
  claim if outcomes.all(outcome => outcome.holds()) {
    result.starts_with("The envelope holds")
  } else {
    result.starts_with("The envelope FAILS")
  }

  count = outcomes.size
  if outcomes.all(outcome => outcome.holds()) {
    return "The envelope holds at {count} of {count} points."
  }

  failed = outcomes.count(outcome => not outcome.holds())
  unapproved = outcomes.count(outcome => not outcome.is_approved())
  "The envelope FAILS at {failed} of {count} points: {unapproved} not approved, and {failed - unapproved} uneven."
}

// The verdicts at the first and the last point that isn't approved.
fn envelope_faults(rig: Rig, outcomes: [Outcome]) -> List<Text> {
  var unapproved = outcomes.filter(outcome => not outcome.is_approved())
  if unapproved.size > 2 { unapproved.remove_range(1, unapproved.size - 1) }
  unapproved.flat_map(outcome => {
    moved = envelope.rig_at(rig, outcome.point)
    summary(moved, approval.assess(moved, moved.survey.speed))
  })
}

fn envelope_parts(rig: Rig, outcomes: [Outcome]) -> List<Text> {
  given = rig.survey.envelope else return []
  [
    envelope_table(given.spacing_tolerance, outcomes),
    paragraph([envelope_verdict(outcomes)] + envelope_faults(rig, outcomes)),
  ]
}

// What adjusting did, to go before the report. `works` says whether the final rig does.
pub fn adjustment(made: Adjustment, works: Bool) -> Text {
  // The table of winches is for the final lengths, and not for those that were chosen.
  claim before new_lengths(from, to) { identical(from, made.given) and identical(to, made.final) }

  words = match made.decision {
    :lengths_kept => return ""
    :none_chosen if works => "The lengths needn't change.\n"
    :none_chosen => "No better lengths were found.\n"
    :all_made => new_lengths(made.given, made.final)
    :all_small(least_move) => "No move is as much as {metres(least_move)} m.\n"
    :large_made(small) => new_lengths(made.given, made.final)
      + "\nSkipped, as under {metres(small.least_move)} m: {names(made.given, small)}\n"
    :none_made(small, harm) => {
      state = match harm {
        :still_unapproved => "unapproved"
        :worse => "worse than as given"
      }

      "No winch is moved, since skipping these moves, as under {metres(small.least_move)} m, would leave the rig {state}: {names(made.given, small)}\n"
    }
  }

  words + "\n"
}

fn names(rig: Rig, small: SmallMoves) -> Text {
  small.ropes.map(at => rig.ropes[at].name).join(", ")
}

fn new_lengths(given: Rig, final: Rig) -> Text {
  var rows: List<List<Text>> = [["Winch", "From mark", "To mark", "Pay out m"]]
  for rope in given.winched_ropes() {
    (before, after) = (given.winch(rope), final.winch(rope))
    change = metres(after.paid_out - before.paid_out)
    rows.push([given.ropes[rope].name, "{before.marks()}", "{after.marks()}", change])
  }

  "As given, {state_words(given)}{failure_words(envelope.judge(given))}. The rest of this report is for these new lengths.\n\n"
    + table_text(rows)
}

fn state_words(rig: Rig) -> Text {
  match approval.assess(rig, rig.survey.speed) {
    :unsolved => "no steady shape was found"
    :rejected(_, _) => "the lines are tangled"
    :strained(_, _) => "a line is slack or overloaded"
    :approved(shape) => "a gap is {rounded(shape.spacing_error(rig.survey.spacing), 2)} m out"
  }
}

fn failure_words(outcomes: [Outcome]) -> Text {
  failed = outcomes.count(outcome => not outcome.holds())
  if failed == 0 {
    ""
  } else {
    ", and the envelope fails at {failed} of {outcomes.size} points"
  }
}

fn paragraph(lines: [Text]) -> Text { lines.map(line => line + "\n").join("") }

pub fn report(rig: Rig, verdict: Verdict, found: Speeds, outcomes: [Outcome]) -> Text {
  // What's said of the envelope is said of all its outcomes.
  claim (envelope_verdict called) == (rig.survey.envelope is not none)
  claim before envelope_verdict(judged) { identical(judged, outcomes) }

  own = [paragraph(summary(rig, verdict))] + figures(rig, verdict) + [speed_lines(rig, found)]
  (own + envelope_parts(rig, outcomes)).join("\n")
}
