// Why wider ranges only add doubt, for one side and one gap.

part of verdict

spec fn only_adds_doubt(
  side: Range,
  gap: Range,
  wide_side: Range,
  wide_gap: Range,
  spare: Int,
) -> Bool {
  (is_within(side.most, spare, gap.least) or not is_within(wide_side.most, spare, wide_gap.least))
    and (is_within(side.least, spare, gap.most) or not is_within(side.most, spare, gap.least))
    and (is_within(wide_side.least, spare, wide_gap.most)
      or not is_within(side.least, spare, gap.most))
}

proof fn one_side_widens(side: Range, gap: Range, wide_side: Range, wide_gap: Range, spare: Int) {
  require 0 <= spare <= Int.max_value(), wide_side.contains(side), wide_gap.contains(gap)

  claim only_adds_doubt(side, gap, wide_side, wide_gap, spare)

  room = F64(spare)
  sum_grows(wide_side.least, side.least, room)

  // Adding the spare keeps all four ends in order.
  if side.most is some(most) {
    sum_grows(side.least, most, room)
    if wide_side.most is some(wide_most) { sum_grows(most, wide_most, room) }
  }
}

proof fn sum_grows(short: F64, long: F64, spare: F64) {
  require short <= long, spare.is_finite()
  claim short + spare <= long + spare
}
