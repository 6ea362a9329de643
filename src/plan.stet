// A drawing of the rig from above, with the ship at the top. Streamers run off the bottom.
import markup
import vectors { vec2 }
import ./approval { Fault, Verdict }
import ./cable { Vector }
import ./report
import ./rig { Rig }
import ./shape { Shape }

const width = 1000.0
const margin = 90.0
const line_height = 20.0
const trail = 130.0  // How much room there is for the streamers, below the ropes.

// Maps metres aft and to starboard to pixels down and to the right.
type View { low: Vector, scale: F64, origin: Vector, height: F64 }

fn View.fitting(shape: Shape, top: F64) -> View {
  var low = shape.places[0], high = shape.places[0]
  for point in shape.ropes.flat_map(line => line.path) + shape.places {
    low = low.min(point)
    high = high.max(point)
  }

  size = high - low
  scale = (width - 2.0 * margin) / max(size.x, size.y)
  origin = vec2((width - size.y * scale) / 2.0, top + margin)
  View { low, scale, origin, height: origin.y + size.x * scale + trail }
}

fn View.pixel(self, place: Vector) -> Vector {
  @origin + vec2(place.y - @low.y, place.x - @low.x).scale(@scale)
}

pub fn draw(rig: Rig, verdict: Verdict) -> Text {
  summary = report.summary(rig, verdict)
  var parts = List<Html>(), height = line_height * F64(summary.size + 1)
  for at, line in summary {
    parts.push("<text x='20' y='{line_height * F64(at + 1) + 8.0}' font-size='15'>{line}</text>\n")
  }

  match verdict {
    :unsolved => {}
    :approved(shape) => height = add_gear(edit parts, rig, shape, [], height)
    :rejected(shape, faults) | :strained(shape, faults) => {
      height = add_gear(edit parts, rig, shape, faults, height)
    }
  }

  page: Html = """
    <svg xmlns='http://www.w3.org/2000/svg' viewBox='0 0 {width} {height.ceil()}' font-family='sans-serif' font-size='12' fill='#1c2f3d'>
    <rect width='100%' height='100%' fill='#eef6fa'/>
    {parts}</svg>

    """
  page.text()
}

// Returns the height of the drawing.
fn add_gear(edit parts: List<Html>, rig: Rig, shape: Shape, faults: [Fault], top: F64) -> F64 {
  view = View.fitting(shape, top)
  parts.push(hull(rig, view))
  at_fault = faults.flat_map(fault => lines_of(fault, rig.ropes.size))
  rope_paths = List.filled_by(rig.ropes.size, at => shape.path_from(rig.ropes[at].from, at))
  for at, path in rope_paths + shape.streamers.map(line => line.path) {
    usual_color = if at < rig.ropes.size { "#33505f" } else { "#d98e04" }
    color = if at_fault.has(at) { "#d62828" } else { usual_color }
    parts.push(polyline(view, path, rig.line_name(at), color))
  }

  for at, joint in rig.joints {
    if joint.fixed_at is not none { continue }
    (x, y) = coordinates(view.pixel(shape.places[at]))
    if joint.lift_area == 0.0 {
      parts.push("<circle cx='{x}' cy='{y}' r='3'/>\n")
    } else {
      angle = 25.0 * joint.lift_area.sign()
      parts.push(
        "<ellipse rx='4' ry='13' fill='#0b7a75' transform='translate({x} {y}) rotate({angle})'/>\n"
      )
    }
  }

  gaps = shape.gaps()
  for at, streamer in rig.streamers {
    head = view.pixel(shape.places[streamer.head])
    parts.push(label(head + vec2(6.0, 18.0), "start", streamer.name))
    if at == gaps.size { continue }
    between = head.mix(view.pixel(shape.places[rig.streamers[at + 1].head]), 0.5)
    parts.push(label(between + vec2(4.0, 60.0), "middle", gaps[at].to_fixed(1)))
  }

  view.height
}

fn lines_of(fault: Fault, rope_count: Int) -> List<Int> {
  match fault {
    :out_of_order(at) => [rope_count + at, rope_count + at + 1]
    :streamer_overloaded(at) => [rope_count + at]
    :crossing(first, second) => [first, second]
    :out_of_reach(at) | :slack(at) | :bight(at) | :rope_overloaded(at) => [at]
  }
}

// The hull is only a symbol, as wide as the tow points.
fn hull(rig: Rig, view: View) -> Html {
  points = rig.joints
    .filter_map(joint => joint.fixed_at)
    .map(place => view.pixel(place).map(n => n.round()))
  var low = points[0], high = points[0]
  for point in points {
    low = low.min(point)
    high = high.max(point)
  }

  (left, right, stern, bow) = (low.x - 5.0, high.x + 5.0, high.y, low.y - margin + 12.0)
  outline = "M{left} {stern} Q{left} {bow + 25.0} {(left + right) / 2.0} {bow} Q{right} {bow + 25.0} {right} {stern} Z"
  "<path d='{outline}' fill='#8ea6b4'/>\n"
}

fn polyline(view: View, path: [Vector], name: Str, color: Str) -> Html {
  pairs = path.map(place => coordinates(view.pixel(place)))
  points = pairs.map(((x, y)) => "{x},{y}").join(" ")
  "<polyline points='{points}' fill='none' stroke='{color}' stroke-width='1.6'><title>{name}</title></polyline>\n"
}

fn label(pixel: Vector, anchor: Str, words: Str) -> Html {
  (x, y) = coordinates(pixel)
  "<text x='{x}' y='{y}' text-anchor='{anchor}'>{words}</text>\n"
}

fn coordinates(pixel: Vector) -> (Text, Text) { (pixel.x.to_fixed(1), pixel.y.to_fixed(1)) }
