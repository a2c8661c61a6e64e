// Runs through a script's cues, to find who is on stage at each one and what doesn't add up.
import ./actors { Actor, Miscast }
import ./cast { Cast, Id }
import ./script { Action, Cue, Problem, Script }

pub type Flag =
  | speaks_unentered(Id)
  | enters_twice(Id)
  | exits_unentered(Id)
  | stays_unentered(Id)
  | misread(Problem)
  | miscast(Miscast)

// A cue in its place in the play. It covers the spoken words from `start` up to `end`, which are
// counted from the top of the play. `on_stage` is the stage once the cue has happened, in order of
// entrance, and is shared by the beats between one move and the next.
pub data Beat { cue: Cue, start: Size, end: Size, on_stage: Frozen<List<Id>>, flags: List<Flag> }

// `calling` is speaking from offstage.
pub type Presence = speaking | calling | listening | talked_about | absent

// A flagged speaker is taken to be on stage for that one line, since that's where the script has
// them. So a forgotten entrance can't hide a meeting with whoever hears the line.
pub fn Beat.presence(self, who: Id) -> Presence {
  claim (result is :speaking | :listening) == (@on_stage.has(who) or speaks_unmarked(@cue, who))
  claim (result is :speaking | :calling) == speaks(@cue, who)
  claim (result is :talked_about)
    == (is_named(@cue, who) and not @on_stage.has(who) and not speaks(@cue, who))

  is_on_stage = @on_stage.has(who)
  :speech(speech) = @cue.action else return if is_on_stage { :listening } else { :absent }
  if speech.speakers.has(who) {
    if speech.offstage.has(who) and not is_on_stage { :calling } else { :speaking }
  } else if is_on_stage {
    :listening
  } else if speech.mentions.any(mention => mention.who == who) {
    :talked_about
  } else {
    :absent
  }
}

// Whether the audience can see this character.
pub fn Beat.shows(self, who: Id) -> Bool {
  claim result == (@on_stage.has(who) or speaks_unmarked(@cue, who))

  @presence(who) is :speaking | :listening
}

pub type Play {
  pub readonly title: Text?,
  pub readonly cast: Cast,
  pub readonly actors: List<Actor>,
  pub readonly beats: List<Beat>,
  pub readonly words: Size,
}
  claim is_end_to_end(@beats, @words)

// Each of the play's words is in exactly one beat.
pub spec fn is_end_to_end(beats: [Beat], words: Int) -> Bool {
  words == beats.sum(beat => beat.end - beat.start)
    and (every beat in beats {
      beat.end == beat.start + beat.cue.words() and beat.end <= words
    })
    and (every i in 0..beats.size {
      beats[i].start == if i == 0 { 0 } else { beats[i - 1].end }
    })
    and (every i in 0..beats.size {
      every j in i + 1..beats.size { beats[i].end <= beats[j].start }
    })
    and words == if beats.size == 0 { 0 } else { beats[beats.size - 1].end }
}

// Someone is on stage if the last cue that moved them was an entrance.
spec fn has_entered(cues: [Cue], who: Id) -> Bool {
  last = cues.last() else return false
  match last.action {
    :enter(ids) if ids.has(who) => true
    :exit(ids) if ids.has(who) => false
    :exit_all_but(ids) if not ids.has(who) => false
    else => has_entered(cues[..cues.size - 1], who)
  }
}

spec fn speaks(cue: Cue, who: Id) -> Bool {
  cue.action is :speech(speech) and speech.speakers.has(who)
}

spec fn is_named(cue: Cue, who: Id) -> Bool {
  cue.action is :speech(speech) and any mention in speech.mentions { mention.who == who }
}

spec fn speaks_unmarked(cue: Cue, who: Id) -> Bool {
  cue.action is :speech(speech) and speech.speakers.has(who) and not speech.offstage.has(who)
}

spec fn is_staged(beat: Beat, cues: [Cue], at: Int) -> Bool {
  0 <= at < cues.size and beat.cue == cues[at] and every who: Id {
    beat.on_stage.has(who) == has_entered(cues[..at + 1], who)
      and beat.flags.has(:speaks_unentered(who))
        == (speaks_unmarked(cues[at], who) and not has_entered(cues[..at], who))
  }
}

pub fn Play.new(written: Script) -> Play {
  claim result.beats.size == written.cues.size
  claim every at, beat in result.beats { is_staged(beat, written.cues, at) }

  var beats = List<Beat>(), words: Size = 0, on_stage = Frozen.of(List<Id>())
  for at, cue in written.cues {
    invariant every who: Id { on_stage.has(who) == has_entered(written.cues[..at], who) }

    flags = flags_for(cue, on_stage.value)
    on_stage = after(cue.action, on_stage)
    beats.push(Beat { cue, start: words, end: words + cue.words(), on_stage, flags })
    words += cue.words()
  }

  Play { title: written.title, cast: written.cast, actors: written.actors, beats, words }
}

fn after(action: Action, take on_stage: Frozen<List<Id>>) -> Frozen<List<Id>> {
  match action {
    :enter(ids) => Frozen.of(on_stage.value + ids.filter(id => not on_stage.has(id)))
    :exit(ids) => Frozen.of(on_stage.filter(id => not ids.has(id)))
    :exit_all_but(ids) => Frozen.of(on_stage.filter(id => ids.has(id)))
    :heading | :business | :speech(_) | :miscast(_) => on_stage
  }
}

fn flags_for(cue: Cue, on_stage: [Id]) -> List<Flag> {
  claim every who: Id {
    result.has(:speaks_unentered(who)) == (speaks_unmarked(cue, who) and not on_stage.has(who))
  }

  var flags: List<Flag> = match cue.action {
    :speech(speech) => missing(speech.speakers, on_stage)
      .filter(id => not speech.offstage.has(id))
      .map(id => Flag.speaks_unentered(id))
    :enter(ids) => ids.filter(id => on_stage.has(id)).map(id => Flag.enters_twice(id))
    :exit(ids) => missing(ids, on_stage).map(id => Flag.exits_unentered(id))
    :exit_all_but(ids) => missing(ids, on_stage).map(id => Flag.stays_unentered(id))
    :miscast(ignored) => ignored.map(miscast => Flag.miscast(miscast))
    :heading | :business => []
  }

  if cue.problem is some(problem) { flags.push(:misread(problem)) }
  flags
}

fn missing(ids: [Id], on_stage: [Id]) -> List<Id> { ids.filter(id => not on_stage.has(id)) }

pub fn Play.name(self, who: Id) -> Str { @cast.names[who] }

pub fn Play.names(self, people: [Id]) -> Text { people.map(who => @name(who)).join(" & ") }

pub fn Play.line_of(self, beat: Size) -> Size { @beats[beat].cue.line }

pub fn Play.flag_count(self) -> Int { @beats.sum(beat => beat.flags.size) }

pub fn Play.describe(self, flag: Flag) -> Text {
  match flag {
    :speaks_unentered(who) => "{@name(who)} speaks but isn't on stage"
    :enters_twice(who) => "{@name(who)} enters but is already on stage"
    :exits_unentered(who) => "{@name(who)} exits but isn't on stage"
    :stays_unentered(who) => "{@name(who)} stays but isn't on stage"
    :misread(problem) => problem.message
    :miscast(miscast) => miscast.message(@cast)
  }
}
