import ./app { App }
import ./drafts { Person, Step }
import ./reading
import ./typing { cursor_row, four_parts, screen_after }

// Returns each actor's line as it was understood, and then each flag with its line.
fn outline(source: Str) -> List<Text> {
  play = drafts.play_from(source)
  understood = play.actors.map(
    actor => "{actor.name} ={if actor.is_only { " only" } else { "" }} {play.names(actor.parts)}"
  )
  understood.map(line => "{line.trim()}") + reading.flags(source)
}

test "an actor may have parts, only those parts, or none" {
  expect outline("Actor: Jo = di, the Ann.\n{four_parts}\nActor: Kit = only CY\nActor: Sam =")
    == ["Jo = DI & ANN", "Kit = only CY", "Sam ="]
  expect outline("{four_parts}\nActor: Jo = ANN, Ann,\nActor: Kit = ONLY\nActor: Sam = Only, CY")
    == ["Jo = ANN", "Kit = only", "Sam = only CY"]
}

test "a part's name may begin with only" {
  (scene, listed, understood) = each(
    ("[Enter ONLY CHILD]", "only child", "ONLY CHILD"),
    ("[Enter ONLY CHILD]", "only ONLY CHILD", "only ONLY CHILD"),
    ("[Enter ONLY CHILD and CHILD]", "ONLY CHILD", "ONLY CHILD"),
    ("[Enter ONLY CHILD and CHILD]", "only CHILD", "only CHILD"),
  )
  expect outline("{scene}\nActor: Jo = {listed}") == ["Jo = {understood}"]
}

test "a silent part and a voice need an actor, and one who only exits or is named doesn't" {
  source = """
    [Enter ANN]
    BOB (off): Godot!
    [Exit CY]
    Alias: GODOT =
    Alias: ANN = Nan
    Actor: Jo = ANN, BOB, CY, GODOT, Nan
    """
  expect outline(source) == [
    "Jo = ANN & BOB",
    "3: CY exits but isn't on stage",
    "6: CY is never seen or heard",
    "6: GODOT is never seen or heard",
    "6: NAN is never seen or heard",
  ]
}

test "what can't be cast is flagged and ignored, and f goes to it" {
  source =
    "{four_parts}\nAlias: ZED =\nActor: Jo = ANN, ZED, EVE\nActor: Kit = ANN, DI\nActor: JO = BOB"
  expect outline(source) == [
    "Jo = ANN",
    "Kit = DI",
    "18: ZED is never seen or heard",
    "18: EVE is never seen or heard",
    "19: ANN is already played by Jo",
    "20: Jo already has an Actor: line, so this one is ignored",
  ]
  expect drafts.play_from(source).cast.names == ["ANN", "DI", "BOB", "CY", "ZED"]
  for at, line in ["Jo = ANN, ZED, EVE", "Kit = ANN, DI", "JO = BOB"] {
    screen = screen_after(source, "f".repeat(at + 1))
    expect cursor_row(screen) == "▶ Actor: {line}"
    expect screen.contains("! 4 flags  line {18 + at}  20 of 20 words")
  }

  expect screen_after(source, "f").contains("! EVE is never seen or heard")
}

test "a second line gets one flag, whatever is on it" {
  expect outline("Actor: Zoë Lee =\nActor: ZOË  LEE = only EVE, ANN\n[Enter ANN]\n[Exit BOB]") == [
    "Zoë Lee =",
    "2: Zoë Lee already has an Actor: line, so this one is ignored",
    "4: BOB exits but isn't on stage",
  ]
}

test "actors alone aren't a script" {
  expect App.open(each("Actor: Jo =", "Actor: Jo = ANN")) fails app.EmptyScript {}
}

test "a part is cast exactly when it's seen or heard, and the chart takes no account of it" (
  before: List<Step>,
  who: Person,
  gap: drafts.Length,
) {
  steps = before + [:heading]
  plain = App.open(drafts.source_of(steps), gap)
  with_actor = App.open("{drafts.source_of(steps)}\nActor: Jo = {who.written}", gap)
  is_acted = drafts.events_of(steps).any(event => event.shows(who) or event.speakers.has(who))
  expect with_actor.play.actors[0].parts == if is_acted { [Int(who)] } else { [] }
  expect with_actor.play.flag_count() == plain.play.flag_count() + if is_acted { 0 } else { 1 }
  expect with_actor.partners == plain.partners and with_actor.play.words == plain.play.words
}
