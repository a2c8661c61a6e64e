import ./reading { bracketed, cast_of, marks, outcome }

test "punctuation doesn't hide an exit" {
  direction = each(
    "[ANN exits…]",
    "[ANN exits--slamming the door]",
    "[_Exit._]",
    "[*Exit ANN.* BOB sits.]",
    "([Exit])",
  )
  expect outcome("[Enter ANN and BOB]\nANN: Bye.\n{direction}") == "BOB"
  expect outcome("[Enter ANN and BOB]\n[A door slams (exit ANN)]") == "ANN & BOB?"
}

test "punctuation isn't part of a name" {
  expect outcome(each("[Enter ANN/BOB]", "[Enter ANN&BOB]", "[Enter ANN (a maid) and BOB]"))
    == "ANN & BOB"
  expect outcome("[Enter ANN (BOB follows)]") == "ANN?"
  expect outcome("[ANN enters with JAMES{each("'", "’")} hat]") == "ANN"
  owner = each("Col. JONES", "THE JONES")
  expect outcome("[ANN enters with {owner}' hat]\n{owner} (off): Stop!") == "ANN"
}

test "whatever mark touches its verb, a move is made or flagged" {
  mark = each(marks())
  sentence = each(
    "ANN exits{mark}",
    "ANN exits{mark}slowly",
    "{mark}Exit ANN{mark}",
    "Exit{mark}ANN",
    "A pause{mark}exit ANN",
  )
  source = "[Enter ANN and BOB]\n{bracketed(sentence)}"
  expect cast_of(source) == ["ANN", "BOB"]
  expect outcome(source) == "BOB" or outcome(source).ends_with("?")
}

test "whatever mark is between two names, both move or the second is flagged" {
  // A semicolon ends the sentence, and the rest of these can be inside one name.
  mark = each(marks().filter(mark => not ";.-#_*".contains(mark)))
  source = bracketed("Enter ANN{mark}BOB{each("", " laughing")}")
  expect outcome(source) == "ANN & BOB" or outcome(source) == "ANN?"
}
