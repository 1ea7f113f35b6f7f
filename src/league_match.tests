const first_place = Place { round: 1, captain: "ann", position: 1 }

fn new_match() -> Match { Match(Terms { home: "ann", away: "bo", rounds: 2, size: 3 }) }

fn absence(pins: Allowance, place: Place = first_place) -> Placing {
  Placing { place, entry: :absent(pins) }
}

test "a late resend doesn't undo a later placing" {
  var league_match = new_match()
  expect league_match.place(1, absence(100)) == :applied
  expect league_match.place(2, absence(120)) == :applied
  expect league_match.place(1, absence(100)) == :repeated
  expect league_match.entry(first_place) == :absent(120) and league_match.revision == 2
}

test "a number can't be skipped, or used for another placing" {
  var league_match = new_match()
  _ = league_match.place(1, absence(100))
  expect league_match.place(3, absence(100)) fails :out_of_order
  expect league_match.place(1, absence(101)) fails :conflict
  expect league_match.place(1, absence(100, Place { ..first_place, round: 2 })) fails :conflict
}

test "a match has just its own rounds, captains and positions" {
  var league_match = new_match()
  last = Place { round: 2, captain: "bo", position: 3 }
  beyond =
    each(Place { ..last, round: 3 }, Place { ..last, captain: "cy" }, Place { ..last, position: 4 })
  expect league_match.place(1, absence(100, beyond)) fails :no_such_place
  expect league_match.place(1, absence(100, last)) == :applied
}

test "a match takes 1,000 placings, however many rolls its games have had" {
  var league_match = new_match()
  for _ in 0..1_500 { league_match.revise() }
  for number in 1..=1_000 { expect league_match.place(number, absence(100)) == :applied }
  nowhere = Place { ..first_place, round: 9 }
  expect league_match.place(
    1_001,
    absence(100, each(first_place, nowhere)),
  ) fails :too_many_corrections
  expect league_match.place(1_002, absence(100)) fails :out_of_order
  expect league_match.place(1_000, absence(100)) == :repeated
}
