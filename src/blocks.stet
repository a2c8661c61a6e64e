// Splits a script's lines into blocks. A heading, a field or a speaker's name begins one.
import unicode
import ./shapes { is_capitalized, is_in_capitals, is_number, is_ordinal, is_particle }
import ./words { Span }

pub type Kind =
  | title
  | alias(name: Text, aliases: List<Text>)
  | actor(name: Text, parts: List<Text>)
  | heading
  | speech(speakers: List<Text>)
  | unspoken  // Directions, and any text that has no speaker.

// All of a wrapped label, with whatever follows its colon, counts as being on the first line.
pub type Block {
  pub line: Size,
  pub kind: Kind,
  pub text: Text,
  // Whose each of the text's first brackets is, for those that followed a name in the label other
  // than its last.
  pub manner_owners: List<Text> = [],
  indent: Size = 0,  // That of a speech's label.
  later_lines: List<LaterLine> = [],
}

// One of a block's lines after its first, and where it is in the block's text.
data LaterLine { number: Size, span: Span, is_indented: Bool, lines_to_colon: Size }

// Returns the line of the script that this place in the text is on.
pub fn Block.line_at(self, offset: Size) -> Size {
  so_far = @later_lines[..@later_lines.partition_point(line => line.span.start <= offset)]
  so_far.last()?.number else @line
}

// Returns what comes before the colon on each line that goes on with a speech, and isn't indented.
// It may have been meant as a label, and may be wrapped as one is.
pub fn Block.leads(self) -> List<Span> {
  if @kind is not :speech(_) { return [] }
  var found = List<Span>()
  for at, line in @later_lines {
    if line.is_indented { continue }
    to_colon = @later_lines[at..].first_items(line.lines_to_colon)
    colon = label_end(@text[line.span.start..to_colon[to_colon.size - 1].span.end]) else continue
    found.push(Span { start: line.span.start, end: line.span.start + colon })
  }

  found
}

pub fn split(source: Str) -> List<Block> {
  tidied =
    source.trim_prefix("\u{feff}").replace("\r\n", "\n").replace("\r", "\n").replace("\t", " ")
  lines = lines_of(tidied)
  var blocks = List<Block>(), at = 0
  while lines.get(at) is some(line) {
    speech: read Block? = blocks.last_items(1).first_where(block => block.kind is :speech(_))
    if is_heading(line, speech) {
      text = line.text.trim_chars("#").trim()
      blocks.push(Block { line: line.number, kind: :heading, text })
      at += 1
    } else if may_begin_block(line, speech)
        and opening(lines[at..at + line.lines_to_colon], speech is not none) is some(block) {
      blocks.push(block)
      at += line.lines_to_colon
    } else if edit blocks.last() is some(open) and open.goes_on_with(line) {
      open.add_line(line, skipped: line.number - lines[at - 1].number - 1)
      at += 1
    } else {
      blocks.push(Block { line: line.number, kind: :unspoken, text: line.text })
      at += 1
    }
  }

  blocks
}

// A line of the script that isn't blank or a note, without the spaces around it.
data Line {
  number: Size,
  text: Str,
  indent: Size,
  follows_blank: Bool,
  // This is more than 1 if its first colon outside brackets is on a later line.
  lines_to_colon: Size = 1,
}

fn lines_of(source: Str) -> List<Line> {
  var lines = List<Line>(), follows_blank = false
  for index, written in source.lines() {
    text = unicode.trim(written)
    if text.is_empty() { follows_blank = true }
    if text.is_empty() or text.starts_with("//") { continue }
    indent = if written.starts_with(text) { 0 } else { written.cut_text(text).0.char_count() }
    lines.push(Line { number: index + 1, text, indent, follows_blank })
    follows_blank = false
  }

  for last, first in wrapped_colons(lines) { lines[first].lines_to_colon = last - first + 1 }
  lines
}

// Finds the lines whose first colon outside brackets is on a later line, and maps the index of that
// later line to theirs. Where several lead to one line, the rest are inside the first one's
// brackets, and are left out. This goes backward, so that a bracket that's never closed costs no
// search.
fn wrapped_colons(lines: [Line]) -> Map<Size, Size> {
  var firsts = Map<Size, Size>()

  // For each closing bracket that has no opener yet, the line of the first such colon after it.
  var round = List<Size?>(), square = List<Size?>()
  for index, line in reverse lines {
    var colon: Size? = none
    for _, byte in reverse line.text.bytes {
      match byte {
        ':' => colon = index
        ')' => round.push(colon)
        ']' => square.push(colon)
        '(' => colon = round.pop() else none
        '[' => colon = square.pop() else none
        else => {}
      }
    }

    if colon is some(later) and later > index { firsts[later] = index }
    if line.follows_blank { (round, square) = ([], []) }
  }

  firsts
}

// `speech` is the block above, if it's a speech.
fn is_heading(line: Line, speech: read Block?) -> Bool {
  if not line.text.starts_with("#") { return false }
  above = speech else return true
  line.indent == 0 and (line.follows_blank or not is_spoken_number(line.text, above.text))
}

// A speech keeps a # line that isn't a heading, and a wrapped label that's indented past its own.
fn may_begin_block(line: Line, speech: read Block?) -> Bool {
  above = speech else return true
  not line.text.starts_with("#") and (line.lines_to_colon == 1 or line.indent <= above.indent)
}

fn Block.goes_on_with(self, line: Line) -> Bool {
  @kind is :speech(_) | :unspoken
    and (not line.follows_blank or line.indent > 0 or line.text[0] is '[' | '(')
}

// `skipped` blank lines and notes come before it.
fn Block.add_line(edit self, line: Line, skipped: Size) {
  // Notes leave a space on their lines, since an empty line would end a direction.
  @text.add("\n{(if line.follows_blank { "\n" } else { " \n" }).repeat(skipped)}{line.text}")
  @later_lines.push(LaterLine {
    number: line.number,
    span: Span { start: @text.size - line.text.size, end: @text.size },
    is_indented: line.indent > 0,
    lines_to_colon: line.lines_to_colon,
  })
}

// A line such as "#1 in town" goes on with the speech that it's directly under. Under a line that's
// only a direction, or the end of one, it's more likely to number a scene.
fn is_spoken_number(text: Str, speech: Str) -> Bool {
  if text.get(1) is not some('0'..='9') { return false }
  above = speech.cut_last('\n').1 else return true
  is_direction = (above.get(0) is some('[' | '(') and not has_words(above))
    or (above.ends_with("]") and not above.has('['))
    or (above.ends_with(")") and not above.has('('))
  not is_direction
}

// Returns the block that a field or a label begins, with its text so far. `to_colon` has just one
// line, unless it's a wrapped label.
fn opening(to_colon: [Line], follows_speech: Bool) -> Block? {
  first = to_colon[0]
  (line, is_indented) = (first.number, first.indent > 0)
  text: Str = if to_colon.size == 1 {
    first.text
  } else {
    to_colon.map(piece => piece.text).join(" ")
  }

  if text.strip_prefix("Alias:") is some(field) and alias_in(field) is some(alias) {
    return Block { line, kind: alias, text }
  }

  if text.strip_prefix("Actor:") is some(field) and actor_in(field) is some(actor) {
    return Block { line, kind: actor, text }
  }

  // An indent continues a speech, even with a line such as "Title: none".
  if not (is_indented and follows_speech) {
    if text.strip_prefix("Title:") is some(title) {
      return Block { line, kind: :title, text: title.trim() }
    }

    if text.starts_with("Alias:") { return Block { line, kind: :unspoken, text } }
  }

  colon = try label_end(text)
  (label, speech) = (text[..colon], text[colon + 1..])
  is_time = label.bytes.last() is some('0'..='9') and speech.get(0) is some('0'..='9')
  if is_time { return none }

  // A manner, as in TOM (offstage), becomes the start of the speech.
  manners = words.brackets(label)
  var names: Text = label[..manners.first()?.span.start else label.size]
  var said = "", needs_capitals = is_indented, names_before = List<Size>()
  for at, manner in manners {
    said.add("{manner.span.of(label)} ")
    names_before.push(names_in(names).size)
    more = label[manner.span.end..manners.get(at + 1)?.span.start else label.size]
    if not has_words(more) { continue }
    if not has_words(names) { return none }
    names.add(" {more}")
    needs_capitals = true
  }

  said.add(speech.trim())
  speakers = try speakers_in(names, needs_capitals)
  manner_owners =
    names_before.filter(count => count < speakers.size).map(count => speakers[max(count, 1) - 1])
  Block { line, kind: :speech(speakers), text: said.trim(), manner_owners, indent: first.indent }
}

// Returns where the first colon is that isn't in brackets.
fn label_end(text: Str) -> Size? {
  var colon = try text.find(':')
  for bracket in words.brackets(text) {
    if bracket.span.start < colon < bracket.span.end {
      colon = bracket.span.end + try text[bracket.span.end..].find(':')
    }
  }

  colon
}

// Reads a field such as "VERA = Miss Lomax, the landlady".
fn alias_in(field: Str) -> Kind? {
  (name, rest) = field.cut('=')
  aliases = (try rest).split(',').map(alias => "{alias.trim()}").filter(alias => has_words(alias))
  if has_words(name) { :alias(name.trim(), aliases) } else { none }
}

// Reads a field such as "Jo = THESEUS, OBERON".
fn actor_in(field: Str) -> Kind? {
  (name, rest) = field.cut('=')
  parts = (try rest).split(',').map(part => "{unicode.trim(part)}")
  if has_words(name) { :actor(unicode.words(name).join(" "), parts) } else { none }
}

fn has_words(text: Str) -> Bool { not words.spoken(text).is_empty() }

// A name in capitals is a speaker anywhere. One such as Vera has to be alone and not indented, so
// that there's a way to continue a speech with a line such as "Listen: I told you".
fn speakers_in(label: Str, needs_capitals: Bool) -> List<Text>? {
  names = names_in(label)
  if names.is_empty() { return none }

  tokens = unicode.words(label)
  is_plain = names[0] == tokens.join(" ") and is_capitalized_name(tokens) and not needs_capitals
  has_capitals = label.char_list().any(char => unicode.is_upper(char))
    and names.all(
      name => unicode.words(name)
        .all(word => is_in_capitals(word) or goes_in_name(word) or is_ordinal(word))
    )
  if is_plain or has_capitals { names } else { none }
}

// Splits a label's list of names, and leaves single spaces in each.
fn names_in(label: Str) -> List<Text> {
  spaced = label.replace(",", " , ").replace("/", " , ")
  unicode.words(spaced)
    .split_where(token => token is "," | "&" | "and" | "AND")
    .map(name => name.join(" "))
    .filter(name => has_words(name))
}

fn is_capitalized_name(parts: [Str]) -> Bool {
  is_capitalized(parts[0])
    and parts.all(part => goes_in_name(part) or (is_capitalized(part) and is_one_word(part)))
}

fn goes_in_name(word: Str) -> Bool { is_particle(word) or is_number(word) }

fn is_one_word(text: Str) -> Bool {
  text.char_list().all(char => words.is_word_char(char) or char is '.' | '-' | '\'' | '’')
}
