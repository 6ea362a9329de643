import ./approval { assess }
import ./description { Description, EnvelopeEntry, Knots }
import ./envelope { rig_at }
import ./rig { Rig }
import ./standing { Standing }
import ./trim { trim }

const six_streamers: Str = embed "../examples/six-streamers.json"

fn six(speed_knots: (Knots, Knots), cross_current_knots: (Knots, Knots)) -> Description {
  var described = Description.read(six_streamers)
  described.envelope = EnvelopeEntry { speed_knots, cross_current_knots, spacing_tolerance_m: 2.0 }
  described
}

fn works(rig: Rig) -> Bool { Standing.of(rig) is some(standing) and standing.works() }

test "the corners of a row are its ends, and a single point is its own" {
  row = [41, 42, 43].map(speed => Point { speed, current: 5 })
  expect corners(row) == [row[0], row[2]]
  expect corners(row[..1]) == [row[0]] and corners([]) == []
}

test "lines that would cross at the envelope's edge are kept apart" {
  given = six((3.6, 4.8), (-0.8, 0.8)).rig()
  var for_own = copy given
  for_own.survey.envelope = none
  for_own = Rig { ..trim(for_own), survey: given.survey }
  expect assess(rig_at(for_own, Point { speed: 36, current: -8 }), 3.6) is :rejected(_, _)
  expect works(trim(given)) and works(trim(for_own))
}
