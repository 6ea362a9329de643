import ./description
import ./samples

fn drawing(rig: Rig) -> Text { draw(rig, approval.assess(rig, rig.survey.speed)) }

test "draws every line, and marks those at fault" {
  var rig = samples.example()
  expect drawing(rig).count("<polyline") == 14 and drawing(rig).count("#d62828") == 0
  expect drawing(rig).contains(">219.8</text>")

  rig.survey.speed = 2.0
  expect drawing(rig).contains("REJECTED")
  marked = drawing(rig).lines().filter(line => line.contains("#d62828"))
  expect marked.size == 2
    and marked[0].contains("lead-in 4")
    and marked[1].contains("starboard tow")
}

test "marks both streamers that have changed places, and any line that's slack or overloaded" {
  var rig = samples.example()
  names: List<Text> = match each(0..3) {
    0 => {
      rig.streamers.swap(1, 2)
      ["S3", "S2"]
    }
    1 => {
      rig.ropes[2].cable.min_tension = 50_000.0
      ["lead-in 2"]
    }
    else => {
      rig.streamers[3].cable.working_load = 13_000.0
      ["S4"]
    }
  }

  marked = drawing(rig).lines().filter(line => line.contains("#d62828"))
  expect marked.size == names.size
  for at, name in names { expect marked[at].contains("<title>{name}</title>") }
}

test "the ship is at the top, and starboard is on the right" {
  solved = shape.solve(samples.example(), 4.5) else panic("no steady shape")
  view = View.fitting(solved, 0.0)
  (ship, port, starboard) =
    (view.pixel(vec2(0.0, 0.0)), view.pixel(solved.places[4]), view.pixel(solved.places[5]))
  expect 0.0 < port.x < ship.x < starboard.x < width
  expect 0.0 < ship.y < port.y < view.height
}

test "a name can't add markup" {
  var rig = samples.example()
  rig.streamers[0].name = "<b>&"
  expect not drawing(rig).contains("<b>") and drawing(rig).contains("&lt;b&gt;&amp;")
}

test "a name that XML can't hold is refused, and isn't drawn" {
  source = samples.example_text.replace("port spur", `port spur\uffff`)
  expect description.Description.read(source) fails description.Mistake { .. }
}
