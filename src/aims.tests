type Near = Int where -12 <= it <= 40
type Small = Int where 0 <= it <= 12
type StepBits = Int where 0 <= it <= 3

test "the best aim agrees with trying every one" (
  drawn: List<(Near, Small, StepBits, Small)>,
  cost: Small,
) {
  windows = drawn.map(((first, span, bits, gain)) => {
    Window { first, last: first + span, step: 1 << bits, gain }
  })

  size = each(1, 7, 32)
  every_aim = List.filled_by(size, offset => {
    reached = windows.filter(w => w.first <= offset <= w.last and offset % w.step == 0)
    Aim { offset, gain: reached.sum(w => w.gain) - if offset == 0 { 0 } else { cost } }
  })

  preferred = each(0, 4, 9)
  expect best(windows, size, cost, preferred)
    == every_aim.min_by(aim => (-aim.gain, aim.offset != preferred, aim.offset))
}

test "the pointer stays at the start unless moving it pays" {
  far = [Window { first: 5, last: 9, step: 4, gain: 6 }]
  expect best(far, 16, 5) == Aim { offset: 8, gain: 1 }
  expect best(far, 16, 6) == Aim { offset: 0, gain: 0 }
  expect best(far, 8, 0) == Aim { offset: 0, gain: 0 }
}
