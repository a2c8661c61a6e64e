import /src/typing { band_of, row_of, sample, screen_after }

const scene = """
  [Enter ANN]
  ANN: Bob is late.
  BOB (offstage): Coming!
  [Enter BOB]
  BOB: Here I am.
  ANN: So.
  [Exeunt. Enter CY. Exit CY]
  BOB (offstage): Bye.
  """

test "a band is shaded for speaking, listening and being talked about" {
  screen = screen_after(scene, "z")
  expect band_of(screen, "ANN") == "███░░░░█"
  expect band_of(screen, "BOB") == "•••~███░~"
}

test "someone who crosses the stage in silence leaves a mark" {
  expect band_of(screen_after(scene, "z"), "CY") == "│       ¦"
}

test "one word among many isn't lost" {
  source = "[Enter ANN and BOB]\nANN: {"la ".repeat(5000)}\nBOB: No.\nANN: {"la ".repeat(5000)}"
  expect band_of(screen_after(source, "z"), "BOB").count("▓") == 1
}

test "word totals are the same at every zoom and size" {
  screen = screen_after(sample, "{"-".repeat(each(1..=6))}]", size: each((80, 24), (132, 50)))
  totals = ["VERA", "NELL", "POSTMAN", "TOM", "MRS PIKE", "INSPECTOR", "OTTO"].map(
    name => row_of(screen, name).cut(' ').0.to_int()
  )
  expect totals == [320, 11, 37, 97, 103, 82, 81]
  expect screen.contains("of 731 words")
}

test "zooming keeps the place" {
  expect screen_after(sample, "f{each("zz", "---+++", "z\r", "------++++++")}")
    == screen_after(sample, "f")
}

test "moving along the chart and zooming in goes to that word" {
  source = "A: {List.filled_by(40, line => "verse {line}").join("\n")}"
  expect screen_after(source, "--llllll{each("l", "llh")}\r").contains("▶            verse 7 ")
}

test "a large cast scrolls" {
  source = List.filled_by(50, number => "[Enter GUARD {number}]").join("\n")
  expect screen_after(source, "z").contains("↓ ")
    and not screen_after(source, "z").contains("GUARD 49")
  expect screen_after(source, "z{"j".repeat(60)}").contains("GUARD 49")
}

test "a scene's title is cut to fit, or left out if too little would be left" {
  source = "# Morning\nA: {"la ".repeat(6)}\n# Noon\nA: la la la\n# II\nA: la la la"
  expect screen_after(source, "z").contains("▏Morn…▏  ▏II")
}
