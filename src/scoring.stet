// The rules of ten-pin bowling, on a game's rolls in the order that they were bowled. Frames and
// rolls count from 0.
must not panic

import ./rulebook { first_roll, rolls_needed, running_total }

pub const frame_count = 10
const all_pins = 10

pub type Pins = Int where 0 <= it <= all_pins

// Returns the running total of each frame that's settled. Those are always the first frames.
pub fn totals(rolls: [Pins]) -> List<Int> {
  // A frame has a total exactly when every roll that it depends on is in, and the total is right.
  claim result.size <= 10
  claim every frame in 0..10 {
    (frame < result.size) == (rolls_needed(rolls, frame) <= rolls.size)
  }

  claim every frame, total in result { total == running_total(rolls, frame + 1) }

  var settled = List<Int>(), start = 0, total = 0
  while settled.size < frame_count and start + 2 <= rolls.size {
    invariant start == first_roll(rolls, settled.size)
    invariant total == running_total(rolls, settled.size)

    is_strike = rolls[start] == all_pins
    var score = rolls[start] + rolls[start + 1]

    // Either way it takes a third roll: a strike's second bonus, or a spare's only one.
    if is_strike or score == all_pins { score += rolls.get(start + 2) else break }

    total += score
    settled.push(total)
    start += if is_strike { 1 } else { 2 }
  }

  settled
}

// Returns the total of the last frame that's settled, or 0 if none is.
pub fn latest_total(rolls: [Pins]) -> Int {
  claim result == rulebook.settled_total(rolls, 10)

  totals(rolls).last() else 0
}

// No later roll takes back or changes a total that has been shown.
pub proof fn totals_are_final(rolls: [Pins], longer: [Pins]) {
  require rolls.size <= longer.size and longer[..rolls.size] == rolls

  claim every frame, total in totals(rolls) { totals(longer).get(frame) == total }

  prove every frame in 0..totals(rolls).size {
    rolls_needed(longer, frame) == rolls_needed(rolls, frame)
      and running_total(longer, frame + 1) == running_total(rolls, frame + 1)
  }
}

// No frame takes points away, or is worth more than three strikes.
pub proof fn totals_are_in_range(rolls: [Pins]) {
  claim every frame, total in totals(rolls) {
    0 <= total - (if frame == 0 { 0 } else { totals(rolls)[frame - 1] }) <= 30
  }
}

pub fn is_finished(rolls: [Pins]) -> Bool {
  claim result == (rolls.size >= rolls_needed(rolls, 9))

  totals(rolls).size == frame_count
}

// No game is stuck short of its end, or goes on for ever: it takes a gutter ball until it's
// finished, and that's within 21 rolls.
pub proof fn game_can_be_finished(rolls: [Pins]) {
  require rulebook.can_be_bowled(rolls)

  claim rulebook.can_be_bowled(rolls + [0]) == not is_finished(rolls)
  claim rolls.size <= 21
}

// Returns false if a roll knocks down more pins than were standing, or comes after the game's end.
pub fn is_possible(rolls: [Pins]) -> Bool {
  claim result == rulebook.can_be_bowled(rolls)

  var start = 0
  for frame in 0..frame_count - 1 {
    invariant start == first_roll(rolls, frame)
    invariant every rack in 0..frame { rulebook.is_within_rack(rolls, rack) }

    if start >= rolls.size { return true }
    if not fits_rack(rolls, start) { return false }
    start += if rolls[start] == all_pins { 1 } else { 2 }
  }

  if start + 2 > rolls.size { return true }
  if rolls[start] == all_pins {
    return fits_rack(rolls, start + 1) and rolls.size <= start + 3
  }

  is_spare = rolls[start] + rolls[start + 1] == all_pins
  fits_rack(rolls, start) and rolls.size <= start + if is_spare { 3 } else { 2 }
}

// `first` is a roll at a full rack. Unless it's a strike, the next has only the pins that it left.
fn fits_rack(rolls: [Pins], first: Size) -> Bool {
  first + 2 > rolls.size or rolls[first] == all_pins or rolls[first] + rolls[first + 1] <= all_pins
}
