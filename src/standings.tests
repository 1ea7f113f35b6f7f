fn finished(home: Int, away: Int) -> Round {
  Round {
    home: Score { pins: home, is_finished: true },
    away: Score { pins: away, is_finished: true },
  }
}

test "a round gives two points to the higher score or one each, and so do the sums" {
  expect points([finished(500, 499)]) == Points { home: 4, away: 0 }
  expect points([finished(0, 0)]) == Points { home: 2, away: 2 }
  expect points([finished(500, 400), finished(400, 500)]) == Points { home: 3, away: 3 }
}

test "the sums go by pins, and not by the rounds that were won" {
  rounds = [finished(501, 500), finished(501, 500), finished(400, 500)]
  expect points(rounds) == Points { home: 4, away: 4 }
}

test "until both teams have finished a round, neither it nor the sums give any points" {
  var unfinished = finished(900, 0)
  if each(true, false) {
    unfinished.home.is_finished = false
  } else {
    unfinished.away.is_finished = false
  }

  expect points([unfinished]) == Points { home: 0, away: 0 }
  expect points([unfinished, finished(400, 500)]) == Points { home: 0, away: 2 }
  expect not is_finished([finished(400, 500), unfinished])
}
