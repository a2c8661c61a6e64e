// Tests of how a name or one of its words is written, for labels, directions and speeches alike.
import unicode

// These go by one letter, so that McDUFF is in capitals. A script without case passes both.
pub fn is_in_capitals(word: Str) -> Bool {
  word.char_list().last_where(char => unicode.is_letter(char)) is some(last)
    and not unicode.is_lower(last)
}

pub fn is_capitalized(word: Str) -> Bool {
  word.char_list().first_where(char => unicode.is_letter(char)) is some(first)
    and not unicode.is_lower(first)
}

// These may come in the middle of a name, as in Duke of York.
pub fn is_particle(word: Str) -> Bool { word is "of" | "de" | "van" | "von" }

// As in GUARD 2 or GUARD #2.
pub fn is_number(word: Str) -> Bool { word.trim_prefix("#").to_u64() is not none }

// As in 1st GUARD.
pub fn is_ordinal(word: Str) -> Bool {
  ["st", "nd", "rd", "th"].any(ending => word.strip_suffix(ending)?.to_u64() is not none)
}

// As in TOM'S or JAMES', though not 'JAMES' in quotes.
pub fn is_possessive(name: Str) -> Bool {
  plain = name.lower_ascii().replace("’", "'").replace("‘", "'")
  plain.ends_with("'s") or (plain.ends_with("s'") and not plain.starts_with("'"))
}
