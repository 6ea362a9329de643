// A rough pose for a net, found with no first guess, by the force density method.
//
// Each rope is a spring whose force is its chord times a density, with half its drag at each end.
// After each round, a rope whose chord came out too long gets a higher density, and one whose chord
// came out too short gets a lower one. That's slow to finish, but it only ever puts ropes in
// tension, so it heads for the shape that a real rig would take.
import vectors { vec2 }
import ./cable { Flow, Vector }
import ./net { Net, Pose, Span, Spring, Springs }

const rounds = 30

type Guess { density: F64, drag: Vector }

pub fn estimate(net: Net) -> Pose? {
  typical_load = net.typical_load()
  var guesses = net.spans.map(span => {
    Guess { density: typical_load / span.length, drag: vec2(0.0, 0.0) }
  })

  for _ in 0..rounds {
    pose = try balance(net, guesses)
    for index, span in net.spans {
      guesses[index] = guesses[index].improved(span, net.flow, span.chord(pose.places))
    }
  }

  balance(net, guesses)
}

fn balance(net: Net, guesses: [Guess]) -> Pose? {
  places = net.fixed_at.map(fixed_at => fixed_at else vec2(0.0, 0.0))
  springs = List.filled_by(guesses.size, at => guesses[at].springs(net.spans[at].chord(places)))
  net.balance(springs, places)
}

fn Guess.springs(self, chord: Vector) -> Springs {
  (per_x, per_y) = (vec2(@density, 0.0), vec2(0.0, @density))
  Springs {
    start: Spring { base: chord.scale(@density) + @drag.scale(0.5), per_x, per_y },
    end: Spring { base: chord.scale(@density) - @drag.scale(0.5), per_x, per_y },
  }
}

fn Guess.improved(self, span: Span, flow: Flow, chord: Vector) -> Guess {
  // Going only part of the way stops a light rope from swinging back and forth between rounds.
  drag = @drag.mix(straight_drag(span, flow, chord), 0.3)

  // The second term shortens the chord by as much as a parabola under this drag sags.
  tension = (chord.scale(@density).length_squared() + drag.length_squared() / 12.0).sqrt()
  Guess { density: tension / span.cable.stretched(span.length, tension), drag }
}

// The drag that a rope would have if it lay straight along its chord.
fn straight_drag(span: Span, flow: Flow, chord: Vector) -> Vector {
  tangent = chord.normalize_or_zero()
  along = tangent.scale(tangent.dot(flow.direction))
  across = flow.direction - along
  per_metre = across.scale(span.cable.broadside_drag(flow) * across.length())
    + along.scale(span.cable.trailing_drag(flow) * along.length())
  per_metre.scale(span.length)
}
