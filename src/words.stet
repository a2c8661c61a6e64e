// Finds the words that an actor says aloud, which are the unit that the whole program measures in.
import unicode

// A range of bytes in a text.
pub data Span { start: Size, end: Size }

pub fn Span.of(self, text: Str) -> Str {
  from text

  text[@start..@end]
}

pub fn Span.start_after_spaces(self, text: Str) -> Size { @end - @of(text).trim_start().size }

// A stage direction, with its round or square brackets. One that's never closed runs to the next
// blank line, so that a slip costs no more than a paragraph.
pub data Bracket { span: Span, is_closed: Bool }

pub fn Bracket.inside(self, text: Str) -> Str {
  from text

  text[@span.start + 1..if @is_closed { @span.end - 1 } else { @span.end }]
}

// Returns the outermost brackets, in order.
pub fn brackets(text: Str) -> List<Bracket> {
  var found = List<Bracket>(), at = 0
  while at < text.size {
    if text[at] is '(' | '[' {
      bracket = bracket_at(text, at)
      found.push(bracket)
      at = bracket.span.end
    } else {
      at += 1
    }
  }

  found
}

fn bracket_at(text: Str, start: Size) -> Bracket {
  opener = text[start]
  closer: u8 = if opener == '(' { ')' } else { ']' }
  var depth = 0
  for at in start..text.size {
    if text[at] == opener { depth += 1 }
    if text[at] == closer { depth -= 1 }
    if depth == 0 {
      return Bracket { span: Span { start, end: at + 1 }, is_closed: true }
    }

    if text.bytes[at..].starts_with("\n\n") {
      return Bracket { span: Span { start, end: at }, is_closed: false }
    }
  }

  Bracket { span: Span { start, end: text.size }, is_closed: false }
}

// Returns the words outside brackets, without the punctuation around them.
pub fn spoken(text: Str) -> List<Span> {
  var found = List<Span>(), start = 0
  for bracket in brackets(text) {
    add_words(edit found, text, Span { start, end: bracket.span.start })
    start = bracket.span.end
  }

  add_words(edit found, text, Span { start, end: text.size })
  found
}

// Returns a direction's words, including those in brackets, and split at each full stop.
pub fn pieces_of(direction: Str) -> List<Span> {
  var spaced: Text = direction
  for mark in [".", ",", ":", "(", "["] { spaced = spaced.replace(mark, " ") }
  spoken(spaced)
}

fn add_words(edit found: List<Span>, text: Str, part: Span) {
  // This is where a letter would have to be to carry on the last word.
  var continues_at: Int? = none
  for (offset, char) in unicode.char_indices(part.of(text)) {
    start = part.start + offset
    end = start + char.utf8_size()
    if is_word_char(char) {
      if continues_at == start {
        found[found.size - 1].end = end
      } else {
        found.push(Span { start, end })
      }

      continues_at = end
    } else if is_joiner(char) and continues_at == start and found[found.size - 1].end == start {
      continues_at = end
    }
  }
}

pub fn is_word_char(char: Char) -> Bool {
  unicode.is_letter(char)
    or unicode.is_digit(char)
    or unicode.category(char) is :nonspacing_mark | :spacing_mark
}

// One of these between two letters or digits doesn't split a word, as in o'clock or 1,000.
fn is_joiner(char: Char) -> Bool { char is '\'' | '’' | '-' | '.' | ',' | ':' | '\u{ad}' }
