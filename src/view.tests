import ./typing { cursor_row, down, end, margin, sample, screen_after, up }

test "the margin follows the cursor" {
  source = "[Enter ANN and BOB]\nANN: Where is Cy?\n[Exit BOB]\nCY (off): Here"
  expect margin(screen_after(source, "j"))
    == ["On stage words", "» ANN 3", "BOB 0", "Talked about", "CY 1"]
  expect margin(screen_after(source, end)) == ["On stage words", "ANN 3", "Offstage", "» CY 1"]
}

test "f goes to a flagged line, which says what's wrong" {
  screen = screen_after(sample, "f")
  expect cursor_row(screen) == "▶ TOM Very far abroad."
  expect screen.contains("! TOM speaks but isn't on stage") and screen.contains("! 1 flag")
  expect margin(screen).last_items(2)[0] == "Not entered"
  expect screen_after("[Enter A]", "f").contains("Nothing is flagged.")
}

test "brackets move between scenes" {
  expect cursor_row(screen_after(sample, "]]")) == "▶ Night"
  expect cursor_row(screen_after(sample, "]]jj[[")) == "▶ Afternoon"
  expect screen_after(sample, "]]]").contains("There's no later scene.")
}

test "every row of a speech that's taller than the screen can be read" {
  source = "A: {List.filled_by(60, line => "verse {line}").join("\n")}\nB: Done"
  expect cursor_row(screen_after(source, down.repeat(45))) == "▶ verse 45"
  expect cursor_row(screen_after(source, "{end}{down}{up}{up}")) == "▶ verse 58"
  expect cursor_row(screen_after(source, "  b")) == "▶ verse 19"
}

test "? shows the keys, and Esc puts them away" {
  expect screen_after(sample, "?").contains("next flagged line")
  expect screen_after(sample, "?\x1b") == screen_after(sample, "")
}
