// The tests in this folder run the real main on a simulated machine, and share these helpers.
import json
import server/scenarios { CommandResult, run_command }
import ../description { Description }
import ../main
import ../samples { example_text, six_streamers_text }
import ../winch { Metres }

// Runs `scene` where the four streamers are in rig.json, and the six in six.json.
pub fn with_tool(scene: fn()) {
  files = [("rig.json", example_text), ("six.json", six_streamers_text)]
  scenarios.run(main.main, autostart: false, files: files.map(x => (x.0, x.1.bytes)), scene)
}

pub fn run_as_given(described: Description) -> CommandResult {
  run_command("- --keep-lengths", input: json.encode(described))
}

// The words after a rope's name, in each row of the report that has it.
pub fn rows_for(name: Str, stdout: Str) -> List<List<Text>> {
  stdout.lines()
    .filter_map(line => (try line.strip_prefix("{name}  ")).words().map(word => "{word}"))
}

pub fn read_metres(word: Str) -> Metres {
  json.decode<Metres>(word) catch _ { panic("not a length") }
}
