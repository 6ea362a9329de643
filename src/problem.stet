// What one search is asked to solve: a rig, and how the search is to look at it. Only the searches
// know of this. What they propose is judged in the end by the rules for the rig that was given.
import parallel
import ./approval { assess }
import ./bight { is_bight }
import ./envelope { Figures, Outcome, rig_at }
import ./rig { Envelope, Point, Rig }
import ./rows { Rows }
import ./shape { Shape }
import ./speeds { whole_tenths }
import ./standing { Standing }

pub data Problem {
  rig: Rig,

  // If this is false, the search takes each rope by itself, and overlooks a bight in a row.
  follows_rows: Bool,

  // Whether it goes on past its usual margins, to the very limits, by `cover.search`.
  goes_to_limits: Bool,

  // Whether it also keeps ropes apart close to the ship, where they can cross if there's little
  // room to spare.
  looks_near_ship: Bool,
}

// Covering an envelope often takes ropes to their limits, and to the very edge of crossing. For one
// speed and current there's usually room to spare, and the search is quicker without either.
pub fn Problem.of(rig: Rig) -> Problem {
  has_envelope = rig.survey.envelope is not none
  Problem { rig, follows_rows: true, goes_to_limits: has_envelope, looks_near_ship: has_envelope }
}

// Just the ship's own speed and current, searched as hard as an envelope is. If they're between the
// tenths, no envelope can have them as a point, and the rig gets none.
pub fn Problem.at_own_point(given: Rig) -> Problem {
  var rig = copy given
  rig.survey.envelope = own_point(given).map(point => {
    Envelope { low: point, high: point, spacing_tolerance: given.survey.spacing_tolerance }
  })

  Problem { rig, follows_rows: true, goes_to_limits: true, looks_near_ship: true }
}

fn own_point(rig: Rig) -> Point? {
  Point {
    speed: try whole_tenths(rig.survey.speed),
    current: try whole_tenths(rig.survey.cross_current),
  }
}

// Whether its envelope has any point but the ship's own.
pub fn Problem.has_other_points(self) -> Bool {
  own = own_point(@rig)
  envelope.points(@rig).any(point => point != own)
}

pub fn Problem.rope_by_rope(self) -> Problem { Problem { ..self, follows_rows: false } }

// The rows that the search follows.
pub fn Problem.rows(self) -> Rows {
  if @follows_rows { Rows.of(@rig) } else { Rows.apart(@rig) }
}

// How a setting of the problem's rig does, as this search sees it.
pub fn Problem.standing_of(self, setting: Rig) -> Standing? {
  claim if @follows_rows { identical(result, Standing.of(setting)) }

  if @follows_rows { return Standing.of(setting) }
  standing_rope_by_rope(setting, envelope.points(setting))
}

// The same, if these were all of its envelope's points.
pub fn Problem.standing_over(self, setting: Rig, points: [Point]) -> Standing? {
  if @follows_rows { return Standing.over(setting, points) }
  standing_rope_by_rope(setting, points)
}

fn standing_rope_by_rope(rig: Rig, points: [Point]) -> Standing? {
  own = try shape_rope_by_rope(rig)
  outcomes = parallel.map(points, point => {
    moved = rig_at(rig, point)
    Outcome { point, figures: shape_rope_by_rope(moved).map(shape => Figures.of(moved, shape)) }
  })

  Standing.from_outcomes(rig, own.spacing_error(rig.survey.spacing), outcomes)
}

// The rig's shape, if it's approved, or would be but for bights that no rope shows by itself.
fn shape_rope_by_rope(rig: Rig) -> Shape? {
  match take assess(rig, rig.survey.speed) {
    :approved(shape) => shape
    :strained(shape, faults) => {
      alone = bight.straightness(rig, Rows.apart(rig), shape)
      if faults.all(fault => fault is :bight(at) and not is_bight(alone[at])) {
        shape
      } else {
        none
      }
    }
    :unsolved | :rejected(_, _) => none
  }
}
