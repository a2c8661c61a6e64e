// Scripts for tests, and a plain model of them that's written from the spec.
import ./play { Play }
import ./script

// Their ids are in this order in every play that `play_of` makes.
pub table Person | written: Str {
  ann            | "Ann"
  bob            | "Bob"
  cy             | "Cy"
}

pub type Length = Int where 0 <= it <= 6

pub type Step =
  | enter(Person)
  | exit(Person)
  | exeunt
  | say(Person, Length)
  | call(Person, Length)
  | name(speaker: Person, named: Person)
  | heading

pub fn play_from(source: Str) -> Play { Play.new(script.parse(source)) }

// Each step becomes one beat.
pub fn play_of(steps: [Step]) -> Play { play_from(source_of(steps)) }

pub fn source_of(steps: [Step]) -> Text {
  lines: List<Text> = steps.map(step => match step {
    :enter(who) => "[Enter {who.written}]"
    :exit(who) => "[Exit {who.written}]"
    :exeunt => "[Exeunt]"
    :say(who, length) => "{who.written}: {"la, ".repeat(length)}(a shrug)"
    :call(who, length) => "{who.written} (offstage): {"ho! ".repeat(length)}"
    :name(speaker, named) => "{speaker.written}: Poor {named.written}."
    :heading => "# Later"
  })

  "Alias: Ann =\nAlias: Bob =\nAlias: Cy =\n{lines.join("\n")}"
}

// Returns a letter for each spoken word of the play, for what `who` is doing during it: s for
// speaking, c for calling, l for listening, t for being talked about, or a dot.
pub fn word_by_word(steps: [Step], who: Person) -> Text {
  var letters = "", is_on = false
  for step in steps {
    match step {
      :enter(other) => if other == who { is_on = true }
      :exit(other) => if other == who { is_on = false }
      :exeunt => is_on = false
      :heading => {}
      :say(speaker, length) if speaker == who => letters.add("s".repeat(length))
      :call(speaker, length) if speaker == who =>
        letters.add((if is_on { "s" } else { "c" }).repeat(length))
      :say(_, length) | :call(_, length) =>
        letters.add((if is_on { "l" } else { "." }).repeat(length))
      :name(speaker, _) if speaker == who => letters.add("ss")
      :name(_, named) => letters.add(if is_on { "ll" } else if named == who { "tt" } else { ".." })
    }
  }

  letters
}
