// The command line. This is the only module that reads or prints anything.
import cli
import io
import system
import ./approval
import ./description { Description, Positive }
import ./envelope { holds_throughout, is_approved_and_even }
import ./moves { Adjustment }
import ./plan
import ./report
import ./rig { Rig }
import ./speeds
import ./standing
import ./trim
import ./winch { Length }

// Solves the shape of a towed spread, and sets rope lengths that space its streamers evenly.
data Options {
  rig: cli.FileOrDash,      // the rig's description, in JSON
  speed: Positive?,         // the ship's speed, in place of the file's
  current: F64?,            // the cross current to starboard, in place of the file's
  keep_lengths: Bool,       // solve the rig as it's given, and adjust nothing
  least_move: Length?,      // skip winch moves under this, in or out, at some cost in spacing
  print: Output = :report,  // what to print
}

type Output = report | plan | rig

Options is cli.Cli {
  rig as "RIG"
  speed as "--speed KNOTS"
  current as "--current KNOTS"
  least_move as "--least-move METRES"
  print as "--print"
}

table Exit      | code: u8 {
  works         | 0
  does_not_work | 1
  bad_input     | 2
  output_lost   | 3
}

fn read_description(options: Options) -> Description {
  var described = Description.read(io.reader_or_stdin(options.rig.path()).read_all())
  if options.speed is some(speed) { described.speed_knots = speed }
  if options.current is some(current) { described.cross_current_knots = current }
  described
}

fn run(options: Options) -> Exit {
  // It answers for the rig that was read, with its lengths adjusted unless they were to be kept,
  // and with small moves skipped only if that was asked for.
  claim if succeeds { last answer returned exit and result == exit }
  claim before answer(_, _, adjustment) {
    last read_description returned described
      and described.rig() returns given
      and identical(adjustment, match options.least_move {
        _ if options.keep_lengths => moves.keep_lengths(given)
        some(least_move) => moves.skip_small(given, trim.trim(given), least_move)
        none => moves.make_all(given, trim.trim(given))
      })
  }

  // However the lengths were arrived at, no winch moves unless the rig is then approved.
  claim before answer(_, _, adjustment) {
    identical(adjustment.final, adjustment.given)
      or standing.approved_error(adjustment.final) is not none
  }

  described = read_description(options)
  answer(options, described, adjust(options, described.rig()))
}

fn adjust(options: Options, given: Rig) -> Adjustment {
  if options.keep_lengths { return moves.keep_lengths(given) }
  chosen = trim.trim(given)
  least_move = options.least_move else return moves.make_all(given, chosen)
  moves.skip_small(given, chosen, least_move)
}

// Judges the final rig, and prints what was asked for.
fn answer(options: Options, described: Description, adjustment: Adjustment) -> Exit {
  proved require adjustment.final.streamers.size >= 2

  // It works if, and only if, the rig is approved with even spacing at the ship's own speed and
  // current, and at every point of any envelope.
  claim result
    == if io.with_stdout failed _ {
      Exit.output_lost
    } else if is_approved_and_even(adjustment.final) and holds_throughout(adjustment.final) {
      Exit.works
    } else {
      Exit.does_not_work
    }

  // Whatever is printed is made from that same rig, with its own verdict, speeds and outcomes.
  claim before report.report(final, verdict, found, outcomes) {
    identical(final, adjustment.final)
      and identical(verdict, approval.assess(final, final.survey.speed))
      and found == speeds.sweep(final)
      and identical(outcomes, envelope.judge(final))
  }

  claim before plan.draw(final, verdict) {
    identical(final, adjustment.final)
      and identical(verdict, approval.assess(final, final.survey.speed))
  }

  claim before report.adjustment(made, _) { identical(made, adjustment) }
  claim before Description.written_with_lengths(_, final) { identical(final, adjustment.final) }

  final = adjustment.final
  verdict = approval.assess(final, final.survey.speed)
  outcomes = envelope.judge(final)
  is_even = verdict is :approved(shape) and shape.is_even(final.survey)
  works = is_even and outcomes.all(outcome => outcome.holds())
  output = match options.print {
    :report => report.adjustment(adjustment, works)
      + report.report(final, verdict, speeds.sweep(final), outcomes)
    :plan => plan.draw(final, verdict)
    :rig => described.written_with_lengths(final)
  }

  io.with_stdout(add => add(output)) catch e {
    return complain(:output_lost, "the output is incomplete: {e}")
  }

  if works { return :works }
  if options.print is :report { return :does_not_work }
  place = if is_even { " throughout its envelope" } else { "" }
  complain(
    :does_not_work,
    "this rig isn't approved with even spacing{place}, and the report says why",
  )
}

fn complain(exit: Exit, message: Str) -> Exit {
  _ = io.report(exit.code, "spread: {system.unquoted_line(message)}")
  exit
}

fn main() -> u8 {
  claim cli.read<Options> called
  claim after cli.read<Options>(_, _, _, _, _) returned _ { run called }

  // Apart from a request for help, 0 means that the rig works, and 1 that it doesn't.
  claim if cli.read<Options> returned _ { (result == 0) == (run returned :works) }
  claim if cli.read<Options> returned _ { (result == 1) == (run returned :does_not_work) }

  options = cli.read<Options>("spread") catch e { return cli.report(e) }
  exit = run(options) catch e {
    match e {
      description.Mistake(mistake) => complain(:bad_input, mistake.message)
      io.Error(error) => complain(:bad_input, "{error}")
    }
  }

  exit.code
}
