// Finds the names that a sentence of a direction lists, and tells them from its descriptions.
import ./keywords { is_followed_by, last_link, link_of, small_link_of }
import ./shapes { is_capitalized, is_in_capitals, is_number, is_particle, is_possessive }

// A name, and the range of tokens that spell it.
pub data Name { text: Text, start: Size, end: Size }

pub data NameList {
  names: List<Name> = [],
  // Whether someone was left out who may have been meant, as in "VERA, looking for TOM" or "VERA
  // and Tom".
  has_stray_name: Bool = false,
}

// A name is listed if it's at the start, or after a comma or a listed name, with nothing but
// connecting words in between. A list also goes on after brackets, as in "VERA (wet) and TOM".
pub fn list_names(tokens: [Str]) -> NameList {
  uses_capitals = tokens.any(token => is_name_word(token, uses_capitals: true))
  var listed = NameList {}, is_in_description = false, is_list_paused = false, at = 0
  while at < tokens.size {
    size = name_size(tokens[at..], uses_capitals)
    if size == 0 {
      is_listing = link_of(tokens[at]).connects() or (at > 0 and is_followed_by(tokens[at - 1..]))
      may_be_name = at > 0 and small_link_of(tokens[at - 1]).adds() and is_capitalized(tokens[at])
      if may_be_name and not is_listing and not is_in_description { listed.has_stray_name = true }
      if tokens[at] is "(" | "[" { is_list_paused = not is_in_description }
      resumes_list = tokens[at] == ","
        or (is_list_paused and tokens[at..] is [")" | "]", next, ..] and small_link_of(next).adds())
      is_in_description = not resumes_list and (is_in_description or not is_listing)
      at += 1
      continue
    }

    name = tokens[at..at + size].join(" ")
    at += size
    if is_possessive(name) {
      is_in_description = true
    } else if is_in_description {
      if uses_capitals { listed.has_stray_name = true }
    } else {
      listed.names.push(Name { text: name, start: at - size, end: at })
    }
  }

  listed
}

// Returns how many of the tokens make up the name that they start with, which may be 0.
pub fn name_size(tokens: [Str], uses_capitals: Bool) -> Size {
  var size = 0
  for at, token in tokens {
    if is_name_word(token, uses_capitals) or (size > 0 and is_number(token)) {
      size = at + 1
    } else if size == 0 or not is_particle(token) {
      break
    }
  }

  size
}

fn is_name_word(token: Str, uses_capitals: Bool) -> Bool {
  // A character may be called A, and THE may begin a name.
  if token != "A" and token != "THE" and link_of(token).connects() { return false }
  if uses_capitals {
    is_in_capitals(token)
  } else {
    is_capitalized(token) and token is not "He" | "She" | "They" | "Both"
  }
}

// Those in "Slowly, all but VERA exit" or "Exeunt except VERA" are the very ones who don't.
pub fn is_excepted(tokens: [Str], name: Name) -> Bool { last_link(tokens[..name.start]) is :except }
