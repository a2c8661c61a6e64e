// The characters of a play, in the order that the script first names them.
import unicode
import ./shapes { is_capitalized }
import ./words { Span }

// A position in `Cast.names`.
pub type Id = Size

// A place in a speech where a character is named.
pub data Mention { who: Id, span: Span }

// Something that a character is called aloud.
type SpokenName { who: Id, needs_capital: Bool }

pub type Cast {
  pub readonly names: List<Text> = [],
  by_key: Map<Text, Id> = Map(),
  by_spoken_key: Map<Text, List<SpokenName>> = Map(),
  beginnings: Set<Text> = Set(),  // Each way that one of those keys begins.
}

pub fn Cast.new() -> Cast { Cast {} }

pub fn Cast.find(self, name: Str) -> Id? {
  @by_key.get(key_of(name)) else @by_key.get(key_of(without_article(name)))
}

// Returns the character who has this name, who is added if they're new.
pub fn Cast.add(edit self, name: Str) -> Id {
  if @find(name) is some(known) { return known }
  id = @names.size
  @names.push(unicode.upper(without_article(name)))
  for key in keys_of(name) { @by_key[key] = id }
  @add_spoken_name(id, @names[id])

  // The A of A J COOK isn't an article.
  if unicode.words(name) is ["A", next, ..] and is_initial(next.cut('.').0) {
    @add_spoken_name(id, name)
  }

  id
}

pub fn Cast.add_aliases(edit self, name: Str, aliases: [Text]) {
  who = @add(name)
  for alias in aliases { @add_spoken_name(who, alias) }
}

fn Cast.add_spoken_name(edit self, who: Id, name: Str) {
  key = key_of(name)

  // A character called A or I would otherwise be named in most sentences.
  if key is "" | "a" | "i" { return }
  for (end, _) in unicode.char_indices(key) { _ = @beginnings.add(key[..end]) }
  @by_spoken_key.get_or_insert(key, [])
    .push(SpokenName { who, needs_capital: is_capitalized(name) })
}

// Returns the names that are spoken in a speech. Where names overlap, the longest wins, so that
// "Mrs Pike" doesn't also name PIKE.
pub fn Cast.mentions(self, speech: Str) -> List<Mention> {
  spans = words.spoken(speech)
  var found = List<Mention>(), at = 0
  while at < spans.size {
    (named, size) = @longest_name(speech, spans[at..])
    span = Span { start: spans[at].start, end: spans[at + size - 1].end }
    for who in named { found.push(Mention { who, span }) }
    at += size
  }

  found
}

// Returns whom these words begin by naming, and how many words that takes. If nobody, it's one.
fn Cast.longest_name(self, speech: Str, spans: [Span]) -> (List<Id>, Size) {
  var named = List<Id>(), size: Size = 1
  for at, last in spans {
    written = speech[spans[0].start..last.end]
    key = key_of(written)
    bare = without_contraction(written)
    var heard = @called(key, written)
    if heard.is_empty() and bare.size < written.size { heard = @called(key_of(bare), written) }
    if not heard.is_empty() { (named, size) = (heard, at + 1) }
    if not @beginnings.has(key) { break }
  }

  (named, size)
}

fn Cast.called(self, key: Str, written: Str) -> List<Id> {
  names = @by_spoken_key.get(key) else return []
  has_capital = is_capitalized(written)
  var people = List<Id>()
  for name in names {
    if has_capital or not name.needs_capital { _ = people.push_unique(name.who) }
  }

  people
}

// "Tom's" and "Tom'll" name TOM as well as "Tom" does.
fn without_contraction(written: Str) -> Str {
  from written

  for apostrophe in ["'", "’"] {
    for ending in ["s", "ll", "d", "S", "LL", "D"] {
      if written.strip_suffix(ending)?.strip_suffix(apostrophe) is some(bare) { return bare }
    }
  }

  written
}

// A leading article doesn't make a different character. But it may be an initial without its full
// stop, as in A SMITH, so a name is known both with it and without it.
pub fn keys_of(name: Str) -> [Text; 2] { [key_of(name), key_of(without_article(name))] }

// Case and full stops don't change a key. A full stop separates words as a space does, and initials
// are run together, so that J. R., J.R. and JR are the same. More words only add to a key's end.
pub fn key_of(name: Str) -> Text {
  spaced = name.replace(".-", "-").replace(".", " ")
  var key = "", follows_initial = false
  for span in words.spoken(spaced) {
    word = span.of(spaced)
    if not key.is_empty() and not (follows_initial and is_initial(word)) { key.add(" ") }
    key.add(word_key(word))
    follows_initial = is_initial(word)
  }

  key
}

pub fn is_initial(word: Str) -> Bool {
  unicode.grapheme_count(word) == 1 and unicode.lower(word) != unicode.upper(word)
}

fn word_key(word: Str) -> Text { unicode.name_key(word).replace("’", "'") }

fn without_article(name: Str) -> Text {
  parts = unicode.words(name)
  has_article = parts.size > 1 and parts[0].lower_ascii() is "the" | "a" | "an"
  parts[if has_article { 1 } else { 0 }..].join(" ")
}
