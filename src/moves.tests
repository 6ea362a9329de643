import ./approval { assess }
import ./description { EnvelopeEntry }
import ./samples { even_lengths, six_streamers, tangled_lengths, usual_lengths }
import ./standing { Standing, approved_error }

test "a winch stays only if its move, in or out and in metres, is under the least" {
  (least_move, lengths): (Length, [Int; 8]) = each(
    (0.001, even_lengths),
    (5, even_lengths),
    (5.001, [490, 449, 428, 394, 400, 429, 450, 490]),
    (8, [490, 449, 428, 400, 400, 429, 450, 490]),  // The tow ropes move by 5 marks, of 2 m.
    (8.001, [490, 449, 420, 400, 400, 429, 450, 490]),
    (11.001, usual_lengths),
  )
  expect skip_small(
    six_streamers(usual_lengths).rig(),
    six_streamers(even_lengths).rig(),
    least_move,
  ).final == six_streamers(lengths).rig()
}

test "the decision says which moves were skipped, if there were any" {
  (given, chosen) = (six_streamers(usual_lengths).rig(), six_streamers(even_lengths).rig())
  expect skip_small(given, given, 6).decision == :none_chosen
  expect skip_small(given, chosen, 5).decision == :all_made
  expect skip_small(given, chosen, 8).decision
    == :large_made(SmallMoves { least_move: 8, ropes: [3, 4] })
  expect skip_small(given, chosen, 12).decision == :all_small(12)
}

test "no winch moves if the large moves alone would tangle or strain an approved rig" {
  (from, to, least_move) = each(
    ([460, 472, 414, 408, 410, 434, 454, 482], [500, 457, 386, 350, 404, 438, 459, 498], Length(6)),
    (
      [464, 480, 436, 412, 420, 404, 444, 472],
      [486, 453, 432, 398, 393, 427, 448, 488],
      Length(27),
    ),
  )
  (given, chosen) = (six_streamers(from).rig(), six_streamers(to).rig())
  expect assess(given, 4.5) is :approved(_) and assess(chosen, 4.5) is :approved(_)
  expect assess(without_small_moves(given, chosen, least_move), 4.5) is not :approved(_)
  expect skip_small(given, chosen, least_move).final == given
}

test "no winch moves if the large moves alone would widen the worst gap" {
  given = six_streamers([482, 466, 426, 406, 394, 418, 454, 480]).rig()
  chosen = six_streamers(even_lengths).rig()
  expect approved_error(given) is some(before)
    and approved_error(without_small_moves(given, chosen, 12)) is some(after)
    and after > before
  expect skip_small(given, chosen, 12).final == given
}

test "no winch moves if the large moves alone would lose points of the envelope" {
  var given = six_streamers([478, 458, 396, 420, 350, 404, 490, 506])
  var chosen = six_streamers([492, 477, 404, 369, 359, 394, 465, 504])
  given.envelope = EnvelopeEntry { speed_knots: (5.9, 5.9), cross_current_knots: (0, 0.3) }
  chosen.envelope = given.envelope
  expect Standing.of(given.rig()) is some(before) and before.unapproved == 0 and not before.is_even
  expect Standing.of(without_small_moves(given.rig(), chosen.rig(), 8)) is some(after)
    and after.unapproved == 4
    and after.is_even
  expect skip_small(given.rig(), chosen.rig(), 8).final == given.rig()
}

test "a tangled rig gets no moves if the large ones alone would leave it tangled" {
  given = six_streamers(tangled_lengths).rig()
  chosen = six_streamers([500, 457, 386, 350, 404, 438, 459, 498]).rig()
  spared = six_streamers([490, 457, 386, 350, 386, 430, 440, 484]).rig()
  expect assess(given, 4.5) is :rejected(_, _) and assess(spared, 4.5) is :rejected(_, _)
  expect without_small_moves(given, chosen, 23) == spared
    and skip_small(given, chosen, 23).final == given
}
