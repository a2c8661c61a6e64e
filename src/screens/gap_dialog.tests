import /src/typing { escape, sample, screen_after }

// The change from POSTMAN to INSPECTOR has 273 words.
const choose_pair = "zjjj jjj "

test "a new gap changes the verdict" {
  expect screen_after(sample, "{choose_pair}g273\r")
    .contains("can double: every change leaves the gap of 273")
  expect screen_after(sample, "{choose_pair}g274\r")
    .contains("can't double: a change is under the gap of 274")
}

test "< and > change the gap by ten, and it stops at 0" {
  expect screen_after(sample, "z>><").contains("With a gap of 160 words")
  expect screen_after(sample, "zg4\r<<").contains("With a gap of 0 words")
}

test "a gap that isn't a count of words is refused" {
  var state = App.open(sample)
  screen = typing.type_into(edit state, "g{each("-1", "1.5", "soon", "99999999999999999999")}\r")
  expect screen.contains("Type a whole number") and state.gap == 150
}

test "Esc, or Enter by itself, keeps the gap and the choice" {
  screen = screen_after(sample, "{choose_pair}g{each("9{escape}", "\r")}")
  expect screen == screen_after(sample, choose_pair)
}
