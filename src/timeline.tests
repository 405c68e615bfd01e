fn hour(n: Int) -> Moment { Moment.from_seconds(n * 3600) }

fn swap_at(n: Int, off: Int?, on: Int?) -> Swap {
  Swap { id: n, at: hour(n), off, on, may_be_open: false }
}

fn held(swaps: [Swap]) -> List<(Int, Moment, Moment?)> {
  fittings(swaps).map(each => (each.part_id, each.period.fitted_at, each.period.removed_at))
}

expect held([]).is_empty()

test "a part stays until the next swap, and an empty position has no fitting" {
  swaps = [swap_at(1, none, 7), swap_at(2, 7, 8), swap_at(3, 8, none), swap_at(5, none, 7)]
  expect held(swaps)
    == [(7, hour(1), some(hour(2))), (8, hour(2), some(hour(3))), (7, hour(5), none)]
}

test "a swap takes off what the one before put on, unless it may be open" {
  (first, third) = (swap_at(1, none, 7), swap_at(3, 8, 9))
  expect held([first, third]) fails :other_part(_, some(7))
  expect held([third]) fails :other_part(_, none)
  expect held([first, Swap { ..third, may_be_open: true }])
    == [(7, hour(1), some(hour(3))), (9, hour(3), none)]
}

test "swaps that are tied or unsorted are refused" {
  expect held([swap_at(1, none, 7), swap_at(1, 7, 8)]) fails :same_moment(_)
  expect held([swap_at(2, none, 7), swap_at(1, 7, 8)]) fails :same_moment(_)
}
