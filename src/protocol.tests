test "a malformed argument is refused" {
  line = each(
    "AUTH manager token",
    "ROLL 7 g1 1",
    "ROLL 7 g1 1 5 5",
    "ROLL 7 g1 0 5",
    "ROLL 7 g1 99999999999999999999 5",
    "ROLL 7 g1 1 11",
    "ROLL 7 g1 1 -1",
    "ROLL 7 g1 1 X",
    "CORRECT 7 g1 1",
    "CORRECT 7 g1 1 4,,5",
    "CORRECT 7 g1 1 4,11",
    "OPEN 7 g1 totals=300 ann bo",
    "OPEN 7 g1 dee ann,cy bo",
    "OPENMATCH 7 m1 ann bo 2",
    "OPENMATCH 7 m1 ann bo 0 2",
    "OPENMATCH 7 m1 ann bo 7 2",
    "OPENMATCH 7 m1 ann bo 2 0",
    "OPENMATCH 7 m1 ann bo 2 7",
    "SHOWMATCH 7",
  )
  expect parse(line) fails :bad_arguments
}

test "a name has at most 64 characters" {
  expect parse("SHOW 7 {"g".repeat(64)}") is :show(_)
  expect parse("SHOW 7 {"g".repeat(65)}") fails :bad_arguments
}

test "no line makes the parser panic" (rest: List<u8>) {
  _ = parse(concat([each("", "SHOW 7 ", "ROLL 7 g1 1 ", "CORRECT 7 g1 1 "), rest])) catch _ {
    return
  }
}
