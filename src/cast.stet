// The characters of a play, in the order that the script first names them.
import unicode
import ./words

// A position in `Cast.names`.
pub type Id = Size

pub type Cast { pub readonly names: List<Text> = [], by_key: Map<Text, Id> = Map() }

pub fn Cast.new() -> Cast { Cast {} }

pub fn Cast.find(self, name: Str) -> Id? { @by_key.get(key_of(name)) }

// Returns the character who has this name, who is added if they're new.
pub fn Cast.add(edit self, name: Str) -> Id {
  if @find(name) is some(known) { return known }
  id = @names.size
  @names.push(unicode.upper(without_article(name)))
  @by_key[key_of(name)] = id
  id
}

// Case, full stops and a leading article don't make a different character.
fn key_of(name: Str) -> Text {
  bare = without_article(name)
  words.spoken(bare).map(word => word_key(word.of(bare))).join(" ")
}

fn word_key(word: Str) -> Text { unicode.name_key(word).replace("’", "'") }

fn without_article(name: Str) -> Text {
  parts = unicode.words(name)
  has_article = parts.size > 1 and parts[0].lower_ascii() is "the" | "a" | "an"
  parts[if has_article { 1 } else { 0 }..].join(" ")
}

test "spellings of one name are one character" {
  var cast = Cast.new()
  ids = ["Mrs. Pike", "THE DOCTOR", "MRS  PIKE", "Doctor", "A", "O’Neil", "O'NEIL"].map(
    name => cast.add(name)
  )
  expect ids == [0, 1, 0, 1, 2, 3, 3]
  expect cast.names == ["MRS. PIKE", "DOCTOR", "A", "O’NEIL"]
}
