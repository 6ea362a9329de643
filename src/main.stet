// The command line. This is the only module that reads or prints anything.
import cli
import io
import system
import ./approval
import ./description { Description, Positive }
import ./plan
import ./report
import ./rig { Rig }
import ./speeds
import ./trim

// Solves the shape of a towed spread, and sets rope lengths that space its streamers evenly.
data Options {
  rig: cli.FileOrDash,      // the rig's description, in JSON
  speed: Positive?,         // the ship's speed, in place of the file's
  current: F64?,            // the cross current to starboard, in place of the file's
  keep_lengths: Bool,       // solve the rig as it's given, and adjust nothing
  print: Output = :report,  // what to print
}

type Output = report | plan | rig

Options is cli.Cli {
  rig as "RIG"
  speed as "--speed KNOTS"
  current as "--current KNOTS"
  print as "--print"
}

table Exit      | code: u8 {
  works         | 0
  does_not_work | 1
  bad_input     | 2
  output_lost   | 3
}

fn read_description(options: Options) -> Description {
  var described = Description.read(io.reader_or_stdin(options.rig.path()).read_all())
  if options.speed is some(speed) { described.speed_knots = speed }
  if options.current is some(current) { described.cross_current_knots = current }
  described
}

spec fn is_approved_and_even(rig: Rig) -> Bool {
  approval.assess(rig, rig.survey.speed) is :approved(shape) and shape.has_even_gaps(rig.survey)
}

// This is the rig that was read, with its lengths adjusted unless they were to be kept.
spec fn is_final_rig(options: Options, rig: Rig) -> Bool {
  last read_description returned described
    and described.rig() returns given
    and identical(rig, if options.keep_lengths { given } else { trim.trim(given) })
}

fn run(options: Options) -> Exit {
  // It works if, and only if, the final rig is approved at the ship's speed and has even spacing.
  claim if succeeds and result is not :output_lost {
    last read_description returned described and described.rig() returns given and {
      rig = if options.keep_lengths { given } else { trim.trim(given) }
      if is_approved_and_even(rig) { result is :works } else { result is :does_not_work }
    }
  }

  // Whatever is printed is made from that same rig, with its own verdict and speeds.
  claim before report.report(shown, verdict, found) {
    is_final_rig(options, shown)
      and identical(verdict, approval.assess(shown, shown.survey.speed))
      and found == speeds.sweep(shown)
  }

  claim before plan.draw(shown, verdict) {
    is_final_rig(options, shown) and identical(verdict, approval.assess(shown, shown.survey.speed))
  }

  claim before report.adjustment(_, shown, _) { is_final_rig(options, shown) }
  claim before Description.written_with_lengths(_, shown) { is_final_rig(options, shown) }

  described = read_description(options)
  given = described.rig()
  rig = if options.keep_lengths { copy given } else { trim.trim(given) }
  verdict = approval.assess(rig, rig.survey.speed)
  works = verdict is :approved(shape) and shape.is_even(rig.survey)
  output = match options.print {
    :report => {
      changes = if options.keep_lengths { "" } else { report.adjustment(given, rig, works) + "\n" }
      changes + report.report(rig, verdict, speeds.sweep(rig))
    }
    :plan => plan.draw(rig, verdict)
    :rig => described.written_with_lengths(rig)
  }

  io.with_stdout(add => add(output)) catch e {
    return complain(:output_lost, "the output is incomplete: {e}")
  }

  if works { return :works }
  if options.print is :report { return :does_not_work }
  complain(:does_not_work, "this rig isn't approved with even spacing, and the report says why")
}

fn complain(exit: Exit, message: Str) -> Exit {
  _ = io.report(exit.code, "spread: {system.unquoted_line(message)}")
  exit
}

fn main() -> u8 {
  // Apart from a request for help, 0 means that the rig works, and 1 that it doesn't.
  claim if cli.read<Options> returned _ { (result == 0) == (run returned :works) }
  claim if cli.read<Options> returned _ { (result == 1) == (run returned :does_not_work) }

  options = cli.read<Options>("spread") catch e { return cli.report(e) }
  exit = run(options) catch e {
    match e {
      description.Mistake(mistake) => complain(:bad_input, mistake.message)
      io.Error(error) => complain(:bad_input, "{error}")
    }
  }

  exit.code
}
