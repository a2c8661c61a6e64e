fn outline(source: Str) -> List<Text> {
  split(source).map(block => {
    kind: Text = match block.kind {
      :title => "title"
      :alias(name, aliases) => "{name}={aliases.join("=")}"
      :actor(name, parts) => "{name} as {parts.join("+")}"
      :heading => "heading"
      :speech(speakers) => speakers.join("+")
      :unspoken => "unspoken"
    }

    "{block.line} {kind}|{block.text}"
  })
}

test "a title, a heading, a direction and a speech" {
  newline = each("\n", "\r\n", "\r")
  source = ["\u{feff}Title: Rain", "", "## Act One", "[Night]", "// a note", "VERA: Who's there?"]
  expect outline(source.join(newline))
    == ["1 title|Rain", "3 heading|Act One", "4 unspoken|[Night]", "6 VERA|Who's there?"]
}

test "speakers" {
  expect outline("MRS. PIKE: No\n  GUARD 2: Halt\nDuke of York: Ha\nMcDUFF:\nO horror")
    == ["1 MRS. PIKE|No", "2 GUARD 2|Halt", "3 Duke of York|Ha", "4 McDUFF|\nO horror"]
  expect outline("VERA, TOM and NED: Oh!") == ["1 VERA+TOM+NED|Oh!"]
}

test "a label in capitals is never taken for part of the speech above" {
  expect outline("A: Hm\nGUARD #2: Halt\nVERA/TOM:3 times\nVOICE 1 & 2: Oh")
    == ["1 A|Hm", "2 GUARD #2|Halt", "3 VERA+TOM|3 times", "4 VOICE 1+2|Oh"]
}

test "a manner goes at the start of the speech" {
  expect outline("TOM (offstage, loudly): Help") == ["1 TOM|(offstage, loudly) Help"]
}

test "a manner may have a colon in it, and each speaker may have one" {
  expect outline("A: Hm\nTOM (aside: low): Help") == ["1 A|Hm", "2 TOM|(aside: low) Help"]
  expect outline("A: Hm\nTOM (off) and NED (off): Help") == ["1 A|Hm", "2 TOM+NED|(off) (off) Help"]
  expect outline("A: Hm\nTOM [low], NED: Help") == ["1 A|Hm", "2 TOM+NED|[low] Help"]
}

test "a colon in a speech doesn't make a speaker" {
  line = each(
    "I said: no",
    "  Listen: no",
    "  Title: none",
    "  Alias: Smith",
    "  Actor: Smith",
    "No, Tom: never",
    "At 9:30",
    "Well (he said: no)",
    "Oh! Tom: no",
    "Well (a pause) Tom: no",
    "(A pause) NO: never",
  )
  expect outline("VERA: So\n{line}") == ["1 VERA|So\n{line.trim()}"]
}

test "after a blank line, a speech only goes on with a bracket or an indent" {
  expect outline("VERA: One\n\n[Sits]\n\n\ttwo\n\nthree")
    == ["1 VERA|One\n\n[Sits]\n\ntwo", "7 unspoken|three"]
}

test "an indented field is still one if no speech could go on with it" {
  expect outline("  Title: Rain\n  VERA: So\n  Alias: VERA = Miss")
    == ["1 title|Rain", "2 VERA|So", "3 VERA=Miss|Alias: VERA = Miss"]
  expect outline("Alias: = Miss") == ["1 unspoken|Alias: = Miss"]
}

test "an actor's line goes wherever an alias line can, and ends a speech" {
  (above, indent) = (each(Above.all), each("", "  "))
  [.., line, below] =
    split("{above.written}\n{indent}Actor: Jo  Lee = A ,B\nmore") else panic("a line was lost")
  expect line.kind == :actor("Jo Lee", ["A", "B"]) and below.kind == :unspoken
}

test "without a name and =, Actor is a speaker like any other" {
  expect outline("Actor: One two\nActor: = A\nACTOR: Jo = A")
    == ["1 Actor|One two", "2 Actor|= A", "3 ACTOR|Jo = A"]
}

test "a heading ends a speech" {
  expect outline("VERA: One\n# Two\nthree") == ["1 VERA|One", "2 heading|Two", "3 unspoken|three"]
}

test "any text can be split" (source: Text) {
  expect split(source).map(block => block.line).is_sorted()
}

// What comes above a line, and whether the line would go on with a speech if it were indented.
table Above       | written: Str                       | is_speech: Bool | is_directly_under: Bool {
  words           | "A: So"                            | true            | true
  only_label      | "A (low):"                         | true            | true
  second_line     | "A: So\nthen (low)"                | true            | true
  after_direction | "A: So\n[Sits] then"               | true            | true
  note            | "A: So\n// a note"                 | true            | true
  blank           | "A: So\n"                          | true            | false
  direction       | "A: So\n[Exeunt]."                 | true            | false
  long_direction  | "A: So\n\n[Exeunt. Night\nfalls.]" | true            | false
  no_speaker      | "[Night]"                          | false           | false
  heading         | "A: So\n# One"                     | false           | false
  title           | "Title: Rain"                      | false           | false
  nothing         | ""                                 | false           | false
}

test "a line that begins with # is a heading exactly when no speech goes on with it" {
  (above, indent) = (each(Above.all), each("", " ", "\t"))
  (line, is_numbered) = each(
    ("#1 in town", true),
    ("#2", true),
    ("#1 FAN: Hello", true),
    ("# 1", false),
    ("##1", false),
    ("#Night", false),
    ("#BOB: Hello", false),
    ("#", false),
  )
  last = split("{above.written}\n{indent}{line}").last() else panic("the line was lost")
  if (is_numbered and above.is_directly_under) or (indent != "" and above.is_speech) {
    expect last.kind == :speech(["A"]) and last.text.ends_with("\n{line}")
  } else {
    expect last.kind == :heading
  }
}

test "a long chain of wrapped brackets is tried as a label just once" {
  [speech] = split("A: So\nand (a\n{"b) and (a\n".repeat(500)}b) then: no") else panic("it was cut")
  expect speech.leads().map(lead => speech.line_at(lead.start)) == [2, 503]
}
