import ./drafts { Person, Step }
import ./reading { flags }

fn stages(source: Str) -> List<Text> {
  play = drafts.play_from(source)
  play.beats.map(beat => beat.on_stage.map(who => play.name(who)).join(""))
}

test "entrances and exits change the stage, and a heading doesn't" {
  expect stages("[Enter B and C]\n[Enter A]\n# Two\n[Exit C]\n[Exeunt all but A]\n[Exeunt]")
    == ["BC", "BCA", "BCA", "BA", "A", ""]
}

test "a line from someone who hasn't entered, or has left, is flagged" {
  expect flags("A: Early\n[Enter A]\nA: In time [Exit]\nand late\nA and B: Oh") == [
    "1: A speaks but isn't on stage",
    "4: A speaks but isn't on stage",
    "5: A speaks but isn't on stage",
    "5: B speaks but isn't on stage",
  ]
}

test "a line that's marked offstage isn't flagged" {
  expect flags("A (offstage): Coming! [Enter A] Here I am.") == []
}

test "speaking doesn't bring anyone on" { expect stages("A: One\nB (offstage): Two") == ["", ""] }

test "moves that can't happen are flagged" {
  source = "[Enter A]\n[Enter A]\n[Exit B]\n[Exeunt all but A and B]\n[She exits]"
  expect stages(source) == ["A", "A", "A", "A", "A"]
  expect flags(source) == [
    "2: A enters but is already on stage",
    "3: B exits but isn't on stage",
    "4: B stays but isn't on stage",
    "5: it isn't clear who enters or exits",
  ]
}

test "beats are measured in spoken words" {
  play = drafts.play_from("[Enter A]\nA: One (slowly) two\n[A long pause]\nB (off): Three")
  expect play.beats.map(beat => (beat.start, beat.end)) == [(0, 0), (0, 2), (2, 2), (2, 3)]
  expect play.words == 3
}

test "a drawn play has the stages, speakers and flags that it was written with" (
  steps: List<Step>,
) {
  beats = drafts.play_of(steps).beats
  events = drafts.events_of(steps)
  expect beats.size == events.size
  for at, event in events {
    beat = beats[at]
    expect (beat.cue.line, beat.start, beat.end) == (event.line, event.start, event.end())
    expect beat.on_stage.map(who => Person.all[who]) == event.on_stage
    expect beat.cue.problem == if event.is_unclear { :unclear_move } else { none }
    expect beat.flags.size == event.flag_count()
    for who in Person.all {
      speaks = event.speakers.has(who)
      expect (beat.presence(Int(who)) is :speaking | :calling) == speaks
      expect beat.flags.has(:speaks_unentered(Int(who)))
        == (speaks and not event.offstage.has(who) and not event.on_stage.has(who))
    }
  }
}
