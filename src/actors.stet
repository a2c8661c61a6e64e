// Reads the user's own casting, from lines such as "Actor: Jo = THESEUS, OBERON".
import unicode
import ./cast { Cast, Id }

pub data Actor { name: Text, parts: List<Id> = [], is_only: Bool = false }

// Something on such a line that's flagged and ignored.
pub type Miscast = unacted(part: Text) | taken(part: Id, actor: Text) | second_line(actor: Text)

pub fn Miscast.message(self, known: Cast) -> Text {
  match self {
    :unacted(part) => "{part} is never seen or heard"
    :taken(part, actor) => "{known.names[part]} is already played by {actor}"
    :second_line(actor) => "{actor} already has an Actor: line, so this one is ignored"
  }
}

// The actors whose lines have been read so far.
pub type Choices {
  pub readonly actors: List<Actor> = [],
  by_name: Map<Text, Size> = Map(),
  by_part: Map<Id, Size> = Map(),
}

pub fn Choices.new() -> Choices { Choices {} }

// Reads one line, and returns what's ignored. `acted` has everyone who is ever seen or heard.
pub fn Choices.add(
  edit self,
  name: Str,
  listed: [Text],
  known: Cast,
  acted: Set<Id>,
) -> List<Miscast> {
  key = unicode.name_key(name)
  if @by_name.get(key) is some(first) { return [:second_line(@actors[first].name)] }
  number = @actors.size
  @by_name[key] = number

  var actor = Actor { name }, names = copy listed, ignored = List<Miscast>()
  if listed.first() is some(first) and after_only(first, known) is some(rest) {
    (actor.is_only, names[0]) = (true, rest)
  }

  for written in names.filter(part => not part.is_empty()) {
    if known.find(written) is some(part) and acted.has(part) {
      player = @by_part.get(part) else number
      @by_part[part] = player
      if player == number {
        _ = actor.parts.push_unique(part)
      } else {
        _ = ignored.push_unique(:taken(part, @actors[player].name))
      }
    } else {
      _ = ignored.push_unique(:unacted(unicode.upper(written)))
    }
  }

  @actors.push(actor)
  ignored
}

// Returns what follows the mark `only`, or none if there's no mark. ONLY CHILD may be a character.
fn after_only(written: Str, known: Cast) -> Text? {
  [mark, ..] = unicode.words(written) else return none
  rest = unicode.trim(written[mark.size..])
  is_name = known.find(written) is not none and (mark != "only" or known.find(rest) is none)
  if mark.lower_ascii() == "only" and not is_name { rest } else { none }
}
