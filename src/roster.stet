// The names of those who have a speech or an alias line. They're gathered before any direction is
// read, since only they can tell the full stop in "COL. PICKERING" from the one in "ANN. BOB sits".
import unicode
import ./blocks { Block }
import ./cast
import ./keywords
import ./shapes { is_capitalized, is_number, is_ordinal, is_particle }
import ./words { Span }

pub type Roster {
  sorted_keys: List<Text>,
  // The keys of the names that are written with a full stop at the end.
  ending_in_stop: Set<Text>,
}

pub fn Roster.new(written: [Block]) -> Roster {
  var names = Set<Text>()
  for block in written {
    match block.kind {
      :speech(speakers) => names.extend(speakers)
      :alias(name, _) => _ = names.add(name)
      :title | :actor(_, _) | :heading | :unspoken => {}
    }
  }

  var keys = List<Text>(), ending_in_stop = Set<Text>()
  for name in names {
    keys.extend(cast.keys_of(name))
    if name.ends_with(".") { ending_in_stop.extend(cast.keys_of(name)) }
  }

  Roster { sorted_keys: keys.sorted(), ending_in_stop }
}

// Returns the places where a direction has one of these names, in order. Where names overlap, the
// first wins, and then the longest.
pub fn Roster.names_in(self, direction: Str) -> List<Span> {
  pieces = words.pieces_of(direction)
  var found = List<Span>(), at = 0
  while at < pieces.size {
    size = @name_size(direction, pieces[at..])
    if size > 0 {
      found.push(@span_of(direction, pieces[at], pieces[at + size - 1]))
    }

    at += max(size, 1)
  }

  found
}

// Whether this text begins with one of these names. "Tom's Rover" doesn't.
pub fn Roster.begins(self, text: Str) -> Bool {
  name = @names_in(text).first() else return false
  name.start == 0 and not shapes.is_possessive(name.of(text))
}

// The stop in "SAM JR. enters" is only the name's, but in "Exit SAM JR. Enter ANN" it's the
// sentence's. The apostrophe in "Col. JONES' hat" goes with the name.
fn Roster.span_of(self, direction: Str, first: Span, last: Span) -> Span {
  bare = Span { start: first.start, end: last.end }
  for apostrophe in ["'", "’"] {
    if direction[bare.end..].starts_with(apostrophe) {
      return Span { ..bare, end: bare.end + apostrophe.size }
    }
  }

  rest = direction[bare.end..].strip_prefix(".") else return bare
  is_abbreviated =
    is_initial_or_suffix(last.of(direction)) or @ending_in_stop.has(cast.key_of(bare.of(direction)))
  if is_abbreviated and carries_on(rest) { Span { ..bare, end: bare.end + 1 } } else { bare }
}

// Returns how many of the pieces make up the longest name that they start with, which may be 0.
fn Roster.name_size(self, direction: Str, pieces: [Span]) -> Size {
  var size = 0
  for at, piece in pieces {
    word = piece.of(direction)
    written = direction[pieces[0].start..piece.end]
    is_broken = written.bytes.find_in(ascii_set(",:;!?&()[]")) is not none or written.contains("—")
    is_name_word = is_capitalized(word) or is_particle(word) or is_number(word) or is_ordinal(word)
    if is_broken or not is_name_word { break }

    key = cast.key_of(written)
    if @has(key) or @has(key.trim_suffix("'s")) { size = at + 1 }
    if @first_starting(key) is none { break }
  }

  size
}

fn Roster.has(self, key: Str) -> Bool { @first_starting(key) == key }

fn Roster.first_starting(self, prefix: Str) -> Str? {
  key = try @sorted_keys.get(@sorted_keys.partition_point(known => known < prefix))
  if key.starts_with(prefix) { key } else { none }
}

// These may end a name, with a full stop that its speeches leave out.
fn is_initial_or_suffix(word: Str) -> Bool {
  cast.is_initial(word) or word.lower_ascii() is "jr" | "sr"
}

// Whether this text goes on with a sentence, and doesn't begin one. "And" or "Exits" may begin one,
// but not in capitals.
fn carries_on(rest: Str) -> Bool {
  next = rest.words().first() else return false
  if next.char_list().first() is some(letter) and unicode.is_lower(letter) { return true }
  next == next.upper_ascii()
    and (keywords.link_of(next).carries_on() or (keywords.is_verb(next) and next.ends_with("S")))
}
