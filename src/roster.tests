import ./directions

const source = """
  COL. PICKERING and ANN: Hello.
  THE LT. COL: Hello.
  OLD MAN: Hello.
  MARY ANN: Hello.
  ANN LEE: Hello.
  SAM JR: Hello.
  WEBB ESQ.: Hello.
  Alias: J R = Mr. Big
  """

// Returns the direction with a bar after each sentence but the last.
fn cut(direction: Str) -> Text {
  names = Roster.new(blocks.split(source)).names_in(direction)
  directions.read(direction, names).map(sentence => sentence.span.of(direction)).join("|")
}

test "a full stop inside a known name doesn't end a sentence" {
  direction = each(
    "Enter ANN,COL. PICKERING and a LT. COL",
    "Enter Col.\nPickering",
    "Enter ANN (with COL. PICKERING’S hat)",
    "Enter J. R.",
  )
  expect cut(direction) == direction
}

test "a name's last full stop ends a sentence only if another begins" {
  name = each("SAM JR.", "WEBB ESQ.", "J.R.")
  for rest in ["exits", "EXITS", "& ANN exit"] { expect cut("{name} {rest}") == "{name} {rest}" }
  expect cut("Exit {name} Enter ANN") == "Exit {name}| Enter ANN"
  expect cut("Exit {name} ANN sits") == "Exit {name}| ANN sits"
}

test "any other full stop does" {
  marked = each(
    "Exit ANN.| COL. PICKERING sits",
    "Exit COL. PICKERING.| enter ANN",
    "Enter LT.| COLE",
    "Enter COL.| PICKERINGTON",
    "ANN looks old.| MAN enters",
    "Exit MARY, ANN.| SAM sits",
    "Exit MARY ANN.| LEE sits",
  )
  expect cut(marked.replace("|", "")) == marked
}

test "the sentences cover any text that has names in it" (text: Text) {
  direction = "Enter J. R{text}Sam JR. {text}Col. PICKERING"
  expect cut(direction).replace("|", "") == direction.replace("|", "")
}
