test "a malformed argument is refused" {
  line = each(
    "AUTH manager token",
    "ROLL 7 g1 1",
    "ROLL 7 g1 1 5 5",
    "ROLL 7 g1 0 5",
    "ROLL 7 g1 99999999999999999999 5",
    "ROLL 7 g1 1 11",
    "ROLL 7 g1 1 -1",
    "ROLL 7 g1 1 X",
    "CORRECT 7 g1 1",
    "CORRECT 7 g1 1 4,,5",
    "CORRECT 7 g1 1 4,11",
    "RENAME 7 g1 1 eli fay",
    "RENAME 7 g1 1 totals=300",
    "RENAME 7 g1 eli 1",
    "OPEN 7 g1 totals=300 ann bo",
    "OPEN 7 g1 dee ann,cy bo",
    "OPENMATCH 7 m1 ann bo 2",
    "OPENMATCH 7 m1 ann bo 0 2",
    "OPENMATCH 7 m1 ann bo 7 2",
    "OPENMATCH 7 m1 ann bo 2 0",
    "OPENMATCH 7 m1 ann bo 2 7",
    "PLACE 7 m1 1 1 ann 1",
    "PLACE 7 m1 0 1 ann 1 none",
    "PLACE 7 m1 1 0 ann 1 none",
    "PLACE 7 m1 1 1 ann 0 none",
    "SIGNMATCH 7 m1",
    "SIGNMATCH 7 m1 -1",
    "SHOWMATCH 7",
    "FOLLOWMATCH 7 m1",
  )
  expect parse(line) fails :bad_arguments
}

test "a malformed entry is refused" {
  entry = each(
    "absent",
    "absent+",
    "absent+301",
    "absent+-1",
    "absent++1",
    "none+0",
    "g2+20",
    "8/g2",
    "8/+20",
    "/g2+20",
    "8/g2/g3+20",
    "8/g2+301",
    "8/g2+20+1",
  )
  expect parse("PLACE 7 m1 1 1 ann 1 {entry}") fails :bad_arguments
}

test "an entry is written as it was read, even if its lane is called absent" {
  entry = each("none", "absent+0", "absent+300", "8/g2+0", "8/g2+300", "absent/none+5")
  expect entry_text(parse_entry(entry)) == entry
}

test "a name has at most 64 characters" {
  expect parse("SHOW 7 {"g".repeat(64)}") is :show(_)
  expect parse("SHOW 7 {"g".repeat(65)}") fails :bad_arguments
  expect parse("RENAME 7 g1 1 {"e".repeat(64)}") is :change(_)
  expect parse("RENAME 7 g1 1 {"e".repeat(65)}") fails :bad_arguments
}

test "no line makes the parser panic" (rest: List<u8>) {
  start = each(
    "",
    "SHOW 7 ",
    "ROLL 7 g1 1 ",
    "CORRECT 7 g1 1 ",
    "RENAME 7 g1 1 ",
    "PLACE 7 m1 1 1 ann 1 ",
  )
  _ = parse(concat([start, rest])) catch _ { return }
}
