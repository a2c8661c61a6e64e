import ./reading { flags, outline }

test "the ways to mark a line as offstage" {
  label = each(
    "TOM (offstage):",
    "TOM (O.S.):",
    "TOM [within]:",
    "TOM (CONT'D) (V.O.):",
    "TOM: (loudly, off)",
    "TOM:\n(Offstage)\n",
  )
  expect outline("{label} Help") == ["1 TOM calls 1"]
}

test "punctuation doesn't hide that mark" {
  manner = each("offstage; loudly", "Offstage. Loudly.", "off: loudly", "O. S.", "_within_", "off!")
  expect outline("TOM ({manner}): Help") == ["1 TOM calls 1"]
}

test "a mark counts exactly when it's a phrase of its own, however that's set off" {
  mark = each("offstage", "Off stage", "off-stage", "off", "within", "O.S.", "V. O.", "VO")
  written = each("{mark}", "_{mark}_")
  link = each(", ", "; ", ": ", ". ", "! ", "—", " - ", "--", "…", "/", " ")
  manner = each("{written}{link}loudly", "looking{link}{written}")

  // In "O.S. loudly", the last stop may end the phrase.
  is_phrase =
    link != " " or (written.trim_suffix("_").ends_with(".") and manner.ends_with("loudly"))
  expect outline("TOM ({manner}): Help")
    == [if is_phrase { "1 TOM calls 1" } else { "1 TOM says 1" }]
}

test "the mark lasts for the rest of its speech, and no longer" {
  expect outline("TOM (off): Help\n[Thunder]\nme\nTOM: Hello")
    == ["1 TOM calls 1", "2 business", "3 TOM calls 1", "4 TOM says 1"]
  expect outline("TOM: Bye [Exit] (off) now") == ["1 TOM says 1", "1 exit TOM", "1 TOM calls 1"]
}

test "what only sounds like that mark" {
  line = each("TOM (looking offstage): Help", "TOM (hat off): Help", "TOM: Help (offstage)")
  expect outline(line) == ["1 TOM says 1"]
}

test "a direction in which someone enters isn't that mark, even if it's unclear" {
  expect outline("TOM: [Within, a bell. {each("A man enters", "Enter NED")}] Help")[2]
    == "1 TOM says 1"
}

test "a mark excuses the name before it, or everyone if that's the last" {
  marks = [each(false, true), each(false, true), each(false, true)]
  names = ["ANN", "MRS PIKE", "CY"]
  link = each(", ", " and ", " & ", "/")
  label = List.filled_by(3, at => "{names[at]}{if marks[at] { " (off)" } else { "" }}")
  unmarked = [0, 1, 2].filter(at => not marks[at] and not marks[2])
  expect flags("{label.join(link)}: Help")
    == unmarked.map(at => "1: {names[at]} speaks but isn't on stage")
}
