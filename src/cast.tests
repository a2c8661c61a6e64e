test "spellings of one name are one character" {
  var cast = Cast.new()
  ids = ["Mrs. Pike", "THE DOCTOR", "MRS  PIKE", "Doctor", "A", "O’Neil", "O'NEIL"].map(
    name => cast.add(name)
  )
  expect ids == [0, 1, 0, 1, 2, 3, 3]
  expect cast.names == ["MRS. PIKE", "DOCTOR", "A", "O’NEIL"]
}

fn is_one_character(one: Str, other: Str) -> Bool {
  var cast = Cast.new()
  cast.add(one) == cast.add(other)
}

test is_one_character {
  "J.R. EWING", "JR EWING"         => true
  "J. R. EWING", "j.r.ewing"       => true
  "COL.PICKERING", "COL PICKERING" => true
  "J.-P. MARAT", "J-P MARAT"       => true
  "A. SMITH", "A SMITH"            => true
  "A SMITH", "A. SMITH"            => true
  "A. SMITH", "SMITH"              => false
  "JO ANN", "JOANN"                => false
  "ANN A.", "ANNA"                 => false
  "VOICE 1.1", "VOICE 11"          => false
}

fn heard(speech: Str) -> List<Text> {
  var cast = Cast.new()
  for name in ["WILL", "PIKE", "MRS. PIKE", "A", "ZOË"] { _ = cast.add(name) }
  cast.add_aliases("WILL", ["the lodger", "Darling", "Will"])
  cast.add_aliases("ZOË", ["Darling"])
  cast.mentions(speech).map(mention => "{cast.names[mention.who]}:{mention.span.of(speech)}")
}

test "a name is a whole word with a capital" {
  expect heard("Will's here. I will, William. A pike!") == ["WILL:Will's"]
  expect heard("ZOE\u{308}—Pike?") == ["ZOË:ZOE\u{308}", "PIKE:Pike"]
}

test "the longest name wins" {
  expect heard("Mrs Pike, Mr Pike and Mrs") == ["MRS. PIKE:Mrs Pike", "PIKE:Pike"]
}

test "an alias needs a capital only if it's written with one" {
  expect heard("The lodger, darling, is the lodger") == ["WILL:The lodger", "WILL:the lodger"]
}

test "an alias that two people share names both" {
  expect heard("Darling") == ["WILL:Darling", "ZOË:Darling"]
}

test "a name in a direction isn't spoken" { expect heard("(to Pike) No") == [] }

test "full stops don't hide a spoken name" {
  var cast = Cast.new()
  _ = cast.add("J. R. EWING")
  expect cast.mentions("Who shot {each("J.R. Ewing", "JR Ewing", "J.R.Ewing's horse")}?").size == 1
}
