// The command line. This is the only module that reads or prints anything.
import cli
import io
import system
import ./approval
import ./description { Description, Positive }
import ./envelope { holds_throughout, is_approved_and_even }
import ./moves
import ./plan
import ./report
import ./rig { Rig }
import ./speeds
import ./standing
import ./trim
import ./winch { Length }

// Solves the shape of a towed spread, and sets rope lengths that space its streamers evenly.
data Options {
  rig: cli.FileOrDash,      // the rig's description, in JSON
  speed: Positive?,         // the ship's speed, in place of the file's
  current: F64?,            // the cross current to starboard, in place of the file's
  keep_lengths: Bool,       // solve the rig as it's given, and adjust nothing
  least_move: Length?,      // skip winch moves under this, in or out, at some cost in spacing
  print: Output = :report,  // what to print
}

type Output = report | plan | rig

Options is cli.Cli {
  rig as "RIG"
  speed as "--speed KNOTS"
  current as "--current KNOTS"
  least_move as "--least-move METRES"
  print as "--print"
}

table Exit      | code: u8 {
  works         | 0
  does_not_work | 1
  bad_input     | 2
  output_lost   | 3
}

fn read_description(options: Options) -> Description {
  var described = Description.read(io.reader_or_stdin(options.rig.path()).read_all())
  if options.speed is some(speed) { described.speed_knots = speed }
  if options.current is some(current) { described.cross_current_knots = current }
  described
}

fn run(options: Options) -> Exit {
  // It answers for the rig that was read, with its lengths adjusted unless they were to be kept,
  // and with small moves skipped only if that was asked for.
  claim if succeeds { last answer returned exit and result == exit }
  claim before answer(_, _, first, chosen, final) {
    last read_description returned described
      and described.rig() returns given
      and identical(first, given)
      and identical(chosen, if options.keep_lengths { given } else { trim.trim(given) })
      and identical(final, match options.least_move {
        some(least_move) if not options.keep_lengths => moves.skip_small(given, chosen, least_move)
        else => chosen
      })
  }

  // However the lengths were arrived at, no winch moves unless the rig is then approved.
  claim before answer(_, _, first, _, final) {
    identical(final, first) or standing.approved_error(final) is not none
  }

  described = read_description(options)
  given = described.rig()
  if options.keep_lengths { return answer(options, described, given, given, given) }

  chosen = trim.trim(given)
  rig = options.least_move.map(least => moves.skip_small(given, chosen, least)) else copy chosen
  answer(options, described, given, chosen, rig)
}

// Judges `rig`, and prints what was asked for. `given` is the rig before it was adjusted, and
// `chosen` is what it would be if no move were skipped.
fn answer(options: Options, described: Description, given: Rig, chosen: Rig, rig: Rig) -> Exit {
  proved require rig.streamers.size >= 2

  // It works if, and only if, the rig is approved with even spacing at the ship's own speed and
  // current, and at every point of any envelope.
  claim result
    == if io.with_stdout failed _ {
      Exit.output_lost
    } else if is_approved_and_even(rig) and holds_throughout(rig) {
      Exit.works
    } else {
      Exit.does_not_work
    }

  // Whatever is printed is made from that same rig, with its own verdict, speeds and outcomes.
  claim before report.report(shown, verdict, found, outcomes) {
    identical(shown, rig)
      and identical(verdict, approval.assess(rig, rig.survey.speed))
      and found == speeds.sweep(rig)
      and identical(outcomes, envelope.judge(rig))
  }

  claim before plan.draw(shown, verdict) {
    identical(shown, rig) and identical(verdict, approval.assess(rig, rig.survey.speed))
  }

  claim before report.adjustment(first, _, shown, _, _) {
    identical(first, given) and identical(shown, rig)
  }

  claim before Description.written_with_lengths(_, shown) { identical(shown, rig) }

  verdict = approval.assess(rig, rig.survey.speed)
  outcomes = envelope.judge(rig)
  is_even = verdict is :approved(shape) and shape.is_even(rig.survey)
  works = is_even and outcomes.all(outcome => outcome.holds())
  output = match options.print {
    :report => {
      changes = if options.keep_lengths {
        ""
      } else {
        report.adjustment(given, chosen, rig, options.least_move, works) + "\n"
      }

      changes + report.report(rig, verdict, speeds.sweep(rig), outcomes)
    }
    :plan => plan.draw(rig, verdict)
    :rig => described.written_with_lengths(rig)
  }

  io.with_stdout(add => add(output)) catch e {
    return complain(:output_lost, "the output is incomplete: {e}")
  }

  if works { return :works }
  if options.print is :report { return :does_not_work }
  place = if is_even { " throughout its envelope" } else { "" }
  complain(
    :does_not_work,
    "this rig isn't approved with even spacing{place}, and the report says why",
  )
}

fn complain(exit: Exit, message: Str) -> Exit {
  _ = io.report(exit.code, "spread: {system.unquoted_line(message)}")
  exit
}

fn main() -> u8 {
  claim cli.read<Options> called
  claim after cli.read<Options>(_, _, _, _, _) returned _ { run called }

  // Apart from a request for help, 0 means that the rig works, and 1 that it doesn't.
  claim if cli.read<Options> returned _ { (result == 0) == (run returned :works) }
  claim if cli.read<Options> returned _ { (result == 1) == (run returned :does_not_work) }

  options = cli.read<Options>("spread") catch e { return cli.report(e) }
  exit = run(options) catch e {
    match e {
      description.Mistake(mistake) => complain(:bad_input, mistake.message)
      io.Error(error) => complain(:bad_input, "{error}")
    }
  }

  exit.code
}
