import /src/typing { cursor_row, row_of, sample, screen_after }

test "the highlighted part is summed up, with its longest silence" {
  screen = screen_after(sample, "zjj")
  expect screen.contains("NELL says 11 words, hears 720, and is talked about for 0.")
  expect screen.contains("Longest silence: 702 words, from line 18.")
  expect row_of(screen, "NELL").ends_with(" 702") and row_of(screen, "silent").contains("─ 702 ─")
}

test "s steps through the silences, from the longest" {
  source = "[Enter ANN and BOB]\nBOB: Short.\nANN: Yes.\nBOB: This is longer.\nANN: Yes."
  expect screen_after(source, "zs").contains("─ BOB: This is longer. ─")

  // That silence begins as she enters.
  expect screen_after(source, "zss").contains("─ [Enter ANN and BOB] ─")
  expect screen_after(source, "zsss").contains("─ BOB: This is longer. ─")
}

test "t steps through the speeches that name someone who's absent" {
  expect cursor_row(screen_after(sample, "zjt\r")).starts_with("▶ VERA Whichever is loudest.")
  expect cursor_row(screen_after(sample, "zjtt\r")) == "▶ VERA Otto is alive."
}

test "it says when there's nothing to go to" {
  expect screen_after("[Enter ANN]\nANN: Hm.", "zs").contains("ANN is never silent on stage.")
  expect screen_after("[Enter ANN]\nANN: Hm.", "zt").contains("ANN is never named while absent.")
}
