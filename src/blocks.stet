// Splits a script's lines into blocks. A heading, a field or a speaker's name begins one.
import unicode
import ./directions { is_capitalized, is_in_capitals, is_number, is_ordinal, is_particle }
import ./words { Span }

pub type Kind =
  | title
  | alias(name: Text, aliases: List<Text>)
  | actor(name: Text, parts: List<Text>)
  | heading
  | speech(speakers: List<Text>)
  | unspoken  // Directions, and any text that has no speaker.

// All of a wrapped label, with whatever follows its colon, counts as being on the first line.
pub type Block {
  pub line: Size,
  pub kind: Kind,
  pub text: Text,
  // Whose each of the text's first brackets is, for those that followed a name in the label other
  // than its last.
  pub manner_owners: List<Text> = [],
  // What comes before the colon on each line that goes on with a speech, and isn't indented. It may
  // have been meant as a label, and may be wrapped as one is.
  pub leads: List<Span> = [],
  later_lines: List<LaterLine> = [],
}

// One of a block's lines after its first, and where it is in the block's text.
data LaterLine { number: Size, span: Span }

// Returns the line of the script that this place in the text is on.
pub fn Block.line_at(self, offset: Size) -> Size {
  so_far = @later_lines[..@later_lines.partition_point(line => line.span.start <= offset)]
  so_far.last()?.number else @line
}

pub fn split(source: Str) -> List<Block> {
  var blocks = List<Block>(), last_line = 0, follows_blank = false
  tidied =
    source.trim_prefix("\u{feff}").replace("\r\n", "\n").replace("\r", "\n").replace("\t", " ")
  lines = tidied.lines()
  colons = colon_lines(lines)
  for index, written in lines {
    line = index + 1
    text = unicode.trim(written)
    if text.is_empty() { follows_blank = true }
    if text.is_empty() or is_note(text) or line <= last_line { continue }

    is_indented = not written.starts_with(text)
    may_continue = not follows_blank or is_indented or text[0] is '[' | '('
    follows_speech = blocks.last()?.kind is some(:speech(_))
    is_spoken = text.starts_with("#")
      and follows_speech
      and (is_indented
        or (not follows_blank and is_spoken_number(text, blocks[blocks.size - 1].text)))
    to_colon = lines[index..=(colons.get(index) else index)]
    var label_breaks: Size = 0
    if not is_spoken and opening(line, text, is_indented, follows_speech) is some(block) {
      blocks.push(block)
    } else if to_colon.size > 1
        and not is_spoken
        and not is_indented_under(written, blocks, lines)
        and opening(line, unwrapped(to_colon), is_indented, follows_speech) is some(block) {
      label_breaks = to_colon.size - 1
      blocks.push(block)
    } else if may_continue
        and edit blocks.last() is some(open)
        and open.kind is :speech(_) | :unspoken {
      // Notes leave a space on their lines, since an empty line would end a direction.
      skipped = (if follows_blank { "\n" } else { " \n" }).repeat(line - last_line - 1)
      open.text.add("\n{skipped}{text}")
      start = open.text.size - text.size
      open.later_lines.push(LaterLine { number: line, span: Span { start, end: open.text.size } })
      if follows_speech and not is_indented and label_end(as_text(to_colon)) is some(colon) {
        open.leads.push(Span { start, end: start + colon })
      }
    } else {
      blocks.push(Block { line, kind: :unspoken, text })
    }

    (last_line, follows_blank) = (line + label_breaks, false)
  }

  blocks
}

fn is_note(text: Str) -> Bool { text.starts_with("//") }

// Finds the lines whose first colon outside brackets is on a later line, and maps the index of each
// to that line's. Where several lead to one line, the rest are inside the first one's brackets, and
// are left out. This goes backward, so that a bracket that's never closed costs no search.
fn colon_lines(lines: [Str]) -> Map<Size, Size> {
  var firsts = Map<Size, Size>()

  // For each closing bracket that has no opener yet, the line of the first such colon after it.
  var round = List<Size?>(), square = List<Size?>()
  for index, written in reverse lines {
    text = unicode.trim(written)
    if text.is_empty() { (round, square) = ([], []) }
    if is_note(text) { continue }

    var colon: Size? = none
    for _, byte in reverse text.bytes {
      match byte {
        ':' => colon = index
        ')' => round.push(colon)
        ']' => square.push(colon)
        '(' => colon = round.pop() else none
        '[' => colon = square.pop() else none
        else => {}
      }
    }

    if colon is some(later) and later > index { firsts[later] = index }
  }

  Map.of_pairs(firsts.map((later, first) => (first, later)))
}

fn unwrapped(lines: [Str]) -> Text {
  lines.map(line => unicode.trim(line)).filter(text => not is_note(text)).join(" ")
}

// Returns these lines as a block's text has them.
fn as_text(lines: [Str]) -> Text {
  lines
    .map(line => unicode.trim(line))
    .map(text => if is_note(text) { " " } else { text })
    .join("\n")
}

// Whether the last block is a speech, and this line is indented further than its label.
fn is_indented_under(written: Str, blocks: [Block], lines: [Str]) -> Bool {
  blocks.last() is some(above)
    and above.kind is :speech(_)
    and indent_of(written) > indent_of(lines[above.line - 1])
}

fn indent_of(line: Str) -> Int { line.cut_text(unicode.trim(line)).0.char_count() }

// A line such as "#1 in town" goes on with the speech that it's directly under. Under a line that's
// only a direction, or the end of one, it's more likely to number a scene.
fn is_spoken_number(text: Str, speech: Str) -> Bool {
  if text.get(1) is not some('0'..='9') { return false }
  above = speech.cut_last('\n').1 else return true
  is_direction = (above.get(0) is some('[' | '(') and not has_words(above))
    or (above.ends_with("]") and not above.has('['))
    or (above.ends_with(")") and not above.has('('))
  not is_direction
}

// Returns the block that this line begins, with its text so far.
fn opening(line: Size, text: Str, is_indented: Bool, follows_speech: Bool) -> Block? {
  if text.starts_with("#") {
    return Block { line, kind: :heading, text: text.trim_chars("#").trim() }
  }

  if text.strip_prefix("Alias:") is some(field) and alias_in(field) is some(alias) {
    return Block { line, kind: alias, text }
  }

  if text.strip_prefix("Actor:") is some(field) and actor_in(field) is some(actor) {
    return Block { line, kind: actor, text }
  }

  // An indent continues a speech, even with a line such as "Title: none".
  if not (is_indented and follows_speech) {
    if text.strip_prefix("Title:") is some(title) {
      return Block { line, kind: :title, text: title.trim() }
    }

    if text.starts_with("Alias:") { return Block { line, kind: :unspoken, text } }
  }

  colon = try label_end(text)
  (label, speech) = (text[..colon], text[colon + 1..])
  is_time = label.bytes.last() is some('0'..='9') and speech.get(0) is some('0'..='9')
  if is_time { return none }

  // A manner, as in TOM (offstage), becomes the start of the speech.
  manners = words.brackets(label)
  var names: Text = label[..manners.first()?.span.start else label.size]
  var said = "", needs_capitals = is_indented, names_before = List<Size>()
  for at, manner in manners {
    said.add("{manner.span.of(label)} ")
    names_before.push(names_in(names).size)
    more = label[manner.span.end..manners.get(at + 1)?.span.start else label.size]
    if not has_words(more) { continue }
    if not has_words(names) { return none }
    names.add(" {more}")
    needs_capitals = true
  }

  said.add(speech.trim())
  speakers = try speakers_in(names, needs_capitals)
  manner_owners =
    names_before.filter(count => count < speakers.size).map(count => speakers[max(count, 1) - 1])
  Block { line, kind: :speech(speakers), text: said.trim(), manner_owners }
}

// Returns where the first colon is that isn't in brackets.
fn label_end(text: Str) -> Size? {
  var colon = try text.find(':')
  for bracket in words.brackets(text) {
    if bracket.span.start < colon < bracket.span.end {
      colon = bracket.span.end + try text[bracket.span.end..].find(':')
    }
  }

  colon
}

// Reads a field such as "VERA = Miss Lomax, the landlady".
fn alias_in(field: Str) -> Kind? {
  (name, rest) = field.cut('=')
  aliases = (try rest).split(',').map(alias => "{alias.trim()}").filter(alias => has_words(alias))
  if has_words(name) { :alias(name.trim(), aliases) } else { none }
}

// Reads a field such as "Jo = THESEUS, OBERON".
fn actor_in(field: Str) -> Kind? {
  (name, rest) = field.cut('=')
  parts = (try rest).split(',').map(part => "{unicode.trim(part)}")
  if has_words(name) { :actor(unicode.words(name).join(" "), parts) } else { none }
}

fn has_words(text: Str) -> Bool { not words.spoken(text).is_empty() }

// A name in capitals is a speaker anywhere. One such as Vera has to be alone and not indented, so
// that there's a way to continue a speech with a line such as "Listen: I told you".
fn speakers_in(label: Str, needs_capitals: Bool) -> List<Text>? {
  names = names_in(label)
  if names.is_empty() { return none }

  tokens = unicode.words(label)
  is_plain = names[0] == tokens.join(" ") and is_capitalized_name(tokens) and not needs_capitals
  has_capitals = label.char_list().any(char => unicode.is_upper(char))
    and names.all(
      name => unicode.words(name)
        .all(word => is_in_capitals(word) or goes_in_name(word) or is_ordinal(word))
    )
  if is_plain or has_capitals { names } else { none }
}

// Splits a label's list of names, and leaves single spaces in each.
fn names_in(label: Str) -> List<Text> {
  spaced = label.replace(",", " , ").replace("/", " , ")
  unicode.words(spaced)
    .split_where(token => token is "," | "&" | "and" | "AND")
    .map(name => name.join(" "))
    .filter(name => has_words(name))
}

fn is_capitalized_name(parts: [Str]) -> Bool {
  is_capitalized(parts[0])
    and parts.all(part => goes_in_name(part) or (is_capitalized(part) and is_one_word(part)))
}

fn goes_in_name(word: Str) -> Bool { is_particle(word) or is_number(word) }

fn is_one_word(text: Str) -> Bool {
  text.char_list().all(char => words.is_word_char(char) or char is '.' | '-' | '\'' | '’')
}
