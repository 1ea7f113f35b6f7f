// The rules of scoring in SPEC.md's words, for claims only. It calls nothing in scoring.stet, so
// that one slip can't change both. Frames and rolls count from 0.
import ./scoring { Pins }

// A roll that isn't in yet counts as no pins.
pub spec fn pins_at(rolls: [Pins], at: Int) -> Int {
  if 0 <= at < rolls.size { rolls[at] } else { 0 }
}

// A frame is two rolls, or one if that's a strike.
pub spec fn first_roll(rolls: [Pins], frame: Int) -> Int {
  claim result >= 0

  if frame <= 0 { return 0 }
  previous = first_roll(rolls, frame - 1)
  if pins_at(rolls, previous) == 10 { previous + 1 } else { previous + 2 }
}

// The pins of the roll that comes `offset` after a frame's first.
pub spec fn pins_from(rolls: [Pins], frame: Int, offset: Int) -> Int {
  pins_at(rolls, first_roll(rolls, frame) + offset)
}

pub spec fn is_strike(rolls: [Pins], frame: Int) -> Bool { pins_from(rolls, frame, 0) == 10 }

pub spec fn is_spare(rolls: [Pins], frame: Int) -> Bool {
  not is_strike(rolls, frame) and pins_from(rolls, frame, 0) + pins_from(rolls, frame, 1) == 10
}

// A strike is worth ten plus the next two rolls, and a spare ten plus the next one.
pub spec fn worth(rolls: [Pins], frame: Int) -> Int {
  if is_strike(rolls, frame) {
    return 10 + pins_from(rolls, frame, 1) + pins_from(rolls, frame, 2)
  }

  if is_spare(rolls, frame) { return 10 + pins_from(rolls, frame, 2) }
  pins_from(rolls, frame, 0) + pins_from(rolls, frame, 1)
}

// What the first `frames` frames are worth together.
pub spec fn running_total(rolls: [Pins], frames: Int) -> Int {
  if frames <= 0 { 0 } else { running_total(rolls, frames - 1) + worth(rolls, frames - 1) }
}

// How many of the game's rolls a frame's total depends on.
pub spec fn rolls_needed(rolls: [Pins], frame: Int) -> Int {
  has_bonus = is_strike(rolls, frame) or is_spare(rolls, frame)
  first_roll(rolls, frame) + if has_bonus { 3 } else { 2 }
}

// The running total of the last of the first `frames` frames that's settled, or 0 if none is.
pub spec fn settled_total(rolls: [Pins], frames: Int) -> Int {
  if frames <= 0 { return 0 }
  is_settled = rolls_needed(rolls, frames - 1) <= rolls.size
  if is_settled { running_total(rolls, frames) } else { settled_total(rolls, frames - 1) }
}

// Two rolls at the same rack knock down ten pins at most.
pub spec fn is_within_rack(rolls: [Pins], frame: Int) -> Bool {
  is_strike(rolls, frame) or pins_from(rolls, frame, 0) + pins_from(rolls, frame, 1) <= 10
}

// The extra rolls of the last frame are at an eleventh rack, and no roll follows them.
pub spec fn can_be_bowled(rolls: [Pins]) -> Bool {
  rolls.size <= rolls_needed(rolls, 9) and every rack in 0..11 { is_within_rack(rolls, rack) }
}
