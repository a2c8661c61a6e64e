// Describes each sentence in a few characters, with a ? if it's unclear.
fn moves(text: Str) -> Text {
  described = read(text).map(sentence => {
    move: Text = match sentence.move {
      some(:enter(names)) => "+{names.join("+")}"
      some(:exit(names)) => "-{names.join("-")}"
      some(:exit_all_but(names)) => "keep({names.join(",")})"
      some(:exit_last_speaker) => "-speaker"
      none => ""
    }

    if sentence.is_unclear { "{move}?" } else { move }
  })

  described.join("|")
}

test "the verb comes before or after the names" {
  expect moves("Enter VERA") == "+VERA"
  expect moves("Re-enter VERA, TOM and NED.") == "+VERA+TOM+NED"
  expect moves("VERA & TOM exit") == "-VERA-TOM"
  expect moves("After a pause, VERA enters with TOM") == "+VERA+TOM"
  expect moves("EXEUNT VERA AND TOM") == "-VERA-TOM"
}

test "a name may have several words" {
  expect moves("Enter MRS. PIKE and the FIRST GUARD") == "+MRS. PIKE+FIRST GUARD"
  expect moves("Enter GUARD 2, McDUFF and LEAR'S FOOL") == "+GUARD 2+McDUFF+LEAR'S FOOL"
  expect moves("Enter the Duke of York and Zoë, by the French windows") == "+Duke of York+Zoë"
  expect moves("Enter A and B") == "+A+B"
}

test "a description isn't a name" {
  expect moves("Enter VERA, wet, followed by TOM in a Panama hat") == "+VERA+TOM"
  expect moves("Enter VERA with TOM'S hat, looking for Ned") == "+VERA"
  expect moves(each("Enter GUARD #2—wet", "Enter GUARD #2: he is wet")) == "+GUARD #2"
  expect moves("Enter Vera, looking for Ned") == "+Vera"
}

test "an exit needn't name anyone" {
  expect moves("Exit") == "-speaker" and moves("Exit, pursued by a bear") == "-speaker"
  expect moves(each("Exeunt", "Exeunt omnes.", "All exit", "Exeunt, singing")) == "keep()"
  expect moves("Exeunt all but VERA and TOM") == "keep(VERA,TOM)"
  expect moves("All exit except VERA") == "keep(VERA)"
}

test "each sentence is read by itself" {
  expect moves("Exit TOM. A pause; enter DR. LOW!") == "-TOM||+DR. LOW"
  expect moves("") == ""
}

test "other business moves nobody" {
  expect moves(each("VERA sits", "TOM looks for the exit", "NED is about to exit")) == ""
}

test "what could be read two ways is unclear" {
  expect moves(each("Enter VERA, looking for TOM", "Enter VERA and Tom")) == "+VERA?"
  expect moves(each("Enter", "She exits", "Exit the maid", "Exit with TOM")) == "?"
  expect moves(each("Exit TOM as VERA enters", "A man enters", "Exeunt all but the maid")) == "?"
}

test "the sentences cover any text" (text: Text) {
  expect read(text).map(sentence => sentence.span.of(text)).join("") == text
}
