import /src/drafts { Step }

test "a name is underlined only while its owner is away, and each flagged line says why" (
  steps: List<Step>,
) {
  staged = drafts.play_of(steps)
  for at, event in drafts.events_of(steps) {
    if event.speakers == [] { continue }
    runs = rows_of(staged, at, 80).flat_map(row => row.runs)
    expect runs.filter(run => run.style.underline).map(run => run.text)
      == event.named.filter(who => event.letter(who) == "t").map(who => "{who.written}")
    expect runs.filter(run => run.style == styles.warning).map(run => run.text)
      == event.unentered().map(who => "! {who.in_capitals} speaks but isn't on stage")
  }
}
