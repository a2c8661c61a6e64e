// The characters of a play, in the order that the script first names them.
import unicode
import ./directions { is_capitalized }
import ./words { Span }

// A position in `Cast.names`.
pub type Id = Size

// A place in a speech where a character is named.
pub data Mention { who: Id, span: Span }

// Something that a character is called aloud.
type SpokenName { who: Id, words: List<Text>, needs_capital: Bool }

pub type Cast {
  pub readonly names: List<Text> = [],
  by_key: Map<Text, Id> = Map(),
  by_first_word: Map<Text, List<SpokenName>> = Map(),
}

pub fn Cast.new() -> Cast { Cast {} }

pub fn Cast.find(self, name: Str) -> Id? {
  @by_key.get(key_of(name)) else @by_key.get(key_of(without_article(name)))
}

// Returns the character who has this name, who is added if they're new.
pub fn Cast.add(edit self, name: Str) -> Id {
  if @find(name) is some(known) { return known }
  id = @names.size
  @names.push(unicode.upper(without_article(name)))
  for key in keys_of(name) { @by_key[key] = id }
  @add_spoken_name(id, @names[id])
  id
}

pub fn Cast.add_aliases(edit self, name: Str, aliases: [Text]) {
  who = @add(name)
  for alias in aliases { @add_spoken_name(who, alias) }
}

fn Cast.add_spoken_name(edit self, who: Id, name: Str) {
  keys = word_keys(name)

  // A character called A or I would otherwise be named in most sentences.
  if keys.is_empty() or keys == ["a"] or keys == ["i"] { return }
  @by_first_word.get_or_insert(keys[0], [])
    .push(SpokenName { who, words: keys, needs_capital: is_capitalized(name) })
}

// Returns the names that are spoken in a speech. Where names overlap, the longest wins, so that
// "Mrs Pike" doesn't also name PIKE.
pub fn Cast.mentions(self, speech: Str) -> List<Mention> {
  spans = words.spoken(speech)
  keys = word_keys(speech)
  var found = List<Mention>(), at = 0
  while at < keys.size {
    has_capital = is_capitalized(spans[at].of(speech))
    heard = @names_starting(keys[at..]).filter(name => has_capital or not name.needs_capital)
    size = heard.map(name => name.words.size).max() else 1
    span = Span { start: spans[at].start, end: spans[at + size - 1].end }
    for name in heard {
      if name.words.size == size { _ = found.push_unique(Mention { who: name.who, span }) }
    }

    at += size
  }

  found
}

fn Cast.names_starting(self, keys: [Text]) -> List<SpokenName> {
  candidates = @by_first_word.get(keys[0]) else return []
  candidates.filter(name => keys.first_items(name.words.size) == name.words[..])
}

// "Tom's" and "Tom'll" name TOM as well as "Tom" does.
fn word_keys(text: Str) -> List<Text> {
  words.spoken(text)
    .map(word => "{word_key(word.of(text)).trim_suffix("'s").trim_suffix("'ll").trim_suffix("'d")}")
}

// A leading article doesn't make a different character. But it may be an initial without its full
// stop, as in A SMITH, so a name is known both with it and without it.
pub fn keys_of(name: Str) -> [Text; 2] { [key_of(name), key_of(without_article(name))] }

// Case and full stops don't change a key. A full stop separates words as a space does, and initials
// are run together, so that J. R., J.R. and JR are the same. More words only add to a key's end.
pub fn key_of(name: Str) -> Text {
  spaced = name.replace(".-", "-").replace(".", " ")
  var key = "", follows_initial = false
  for span in words.spoken(spaced) {
    word = span.of(spaced)
    if not key.is_empty() and not (follows_initial and is_initial(word)) { key.add(" ") }
    key.add(word_key(word))
    follows_initial = is_initial(word)
  }

  key
}

pub fn is_initial(word: Str) -> Bool {
  unicode.grapheme_count(word) == 1 and unicode.lower(word) != unicode.upper(word)
}

fn word_key(word: Str) -> Text { unicode.name_key(word).replace("’", "'") }

fn without_article(name: Str) -> Text {
  parts = unicode.words(name)
  has_article = parts.size > 1 and parts[0].lower_ascii() is "the" | "a" | "an"
  parts[if has_article { 1 } else { 0 }..].join(" ")
}
