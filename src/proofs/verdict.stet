// Why wider ranges only add doubt, for one side and one gap.

part of verdict

spec fn only_adds_doubt(
  side: Range,
  gap: Range,
  wide_side: Range,
  wide_gap: Range,
  spare: Int,
) -> Bool {
  (is_within(side.most, spare, gap.least) or not is_within(wide_side.most, spare, wide_gap.least))
    and (is_within(side.least, spare, gap.most) or not is_within(side.most, spare, gap.least))
    and (is_within(wide_side.least, spare, wide_gap.most)
      or not is_within(side.least, spare, gap.most))
}

proof fn one_side_widens(side: Range, gap: Range, wide_side: Range, wide_gap: Range, spare: Int) {
  require 0 <= spare <= Int.max_value(), wide_side.contains(side), wide_gap.contains(gap)

  claim only_adds_doubt(side, gap, wide_side, wide_gap, spare)

  ends_stay_in_order(side, wide_side, F64(spare))
  ends_stay_in_order(gap, wide_gap, rounding)  // The gap's ends all move too.
}

// Adding one number to all four ends keeps them in order.
proof fn ends_stay_in_order(narrow: Range, wide: Range, more: F64) {
  require wide.contains(narrow), more.is_finite()

  claim wide.least + more <= narrow.least + more
  claim if narrow.most is some(most) {
    narrow.least + more <= most + more
      and if wide.most is some(wide_most) { most + more <= wide_most + more }
  }

  sum_grows(wide.least, narrow.least, more)

  // The same holds for each most that there is.
  if narrow.most is some(most) {
    sum_grows(narrow.least, most, more)
    if wide.most is some(wide_most) { sum_grows(most, wide_most, more) }
  }
}

proof fn sum_grows(short: F64, long: F64, spare: F64) {
  require short <= long, spare.is_finite()
  claim short + spare <= long + spare
}
