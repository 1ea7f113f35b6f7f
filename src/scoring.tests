import ./model { Card }

fn repeated(count: Size, pins: Pins) -> List<Pins> { List.filled(count, pins) }

// Nine frames of gutter balls, and then these rolls.
fn tenth(rolls: [Pins]) -> List<Pins> { repeated(18, 0) + rolls }

test "well-known games have their well-known scores" {
  expect totals(repeated(12, 10)) == [30, 60, 90, 120, 150, 180, 210, 240, 270, 300]
  expect totals(repeated(21, 5)) == [15, 30, 45, 60, 75, 90, 105, 120, 135, 150]
  expect totals(repeated(20, 0)) == [0; 10]
  expect totals([10, 7, 3, 9, 0, 10, 0, 8, 8, 2, 0, 6, 10, 10, 10, 8, 1])
    == [20, 39, 48, 66, 74, 84, 90, 120, 148, 167]
}

test "a frame has no total until its bonus is in" {
  expect totals([]) == [] and totals([3]) == [] and totals([3, 4]) == [7]
  expect totals([3, 7]) == [] and totals([3, 7, 0]) == [10]
  expect totals([10, 0]) == [] and totals([10, 0, 0]) == [10, 10]
  expect totals([10, 10]) == [] and totals([10, 10, 4]) == [24]
}

test "ten pins on the second roll is a spare" { expect totals([0, 10, 3, 4]) == [13, 20] }

test "the last frame grants extra rolls only for a strike or a spare" {
  expect is_finished(tenth([4, 5])) and not is_possible(tenth([4, 5, 0]))
  expect not is_finished(tenth([4, 6])) and is_finished(tenth([4, 6, 10]))
  expect not is_finished(tenth([10, 10])) and is_finished(tenth([10, 10, 10]))
  expect not is_possible(tenth([10, 10, 10, 0]))
}

test "a roll can't knock down more pins than are standing" {
  expect is_possible([6, 4, 7]) and not is_possible([6, 5])
  expect is_possible(tenth([10, 6, 4])) and not is_possible(tenth([10, 6, 5]))
}

test "every ball of a game is scored as the model scores it" (aims: [Pins; 21]) {
  var card = Card {}, rolls = List<Pins>()
  loop {
    is_over = card.is_over()
    expect totals(rolls) == card.totals() and is_finished(rolls) == is_over
    for pins in 0..=10 {
      expect is_possible(rolls + [Pins(pins)]) == (not is_over and pins <= card.standing)
    }

    if is_over { return }
    hit: Pins = min(aims[rolls.size], card.standing)
    card.bowl(hit)
    rolls.push(hit)
  }
}
