// The words that mean something in a direction: the verbs that move people, and the words that link
// one name to another.

pub type Verb = enter | exit | exeunt

pub table verb_of(lowercase: Str) -> Verb? {
  "enter" or "enters" or "re-enter" or "re-enters" or "reenter" or "reenters" => :enter
  "exit" or "exits" => :exit
  "exeunt"          => :exeunt
  else              => none
}

pub fn is_verb(token: Str) -> Bool { verb_of(token.lower_ascii()) is not none }

// What a token is to a list of names. The methods below are the jobs that one can do. They aren't
// meant to agree, and a change to any of them changes who moves or what's flagged in some script.
pub type Link =
  | and_word
  | ampersand
  | with_word
  | by
  | followed
  | then
  | leaving
  | except
  | everyone
  | omnes
  | article
  | verb
  | comma
  | other

// It's no part of a name, and doesn't begin a description. "By" does begin one, as in "by the
// French windows", unless it's in "followed by" or "pursued by".
pub fn Link.connects(self) -> Bool { self is not :by | :leaving | :comma | :other }

// The names on either side of it do the same thing, which they don't in "ANN exits, all but BOB".
pub fn Link.is_plain(self) -> Bool { self is not :leaving | :except | :everyone | :other }

// It adds one more name to a list that has begun.
pub fn Link.adds(self) -> Bool { self is :and_word | :ampersand }

// After the verb, it begins a list of others who move too. "And" and "then" don't, since they may
// begin a clause, as in "ANN exits and BOB sits".
pub fn Link.accompanies(self) -> Bool { self is :with_word | :by }

// A move is flagged if it passes over someone known who is named next. "Leaving" is here for
// "Exeunt, leaving Bob", which takes him off. & isn't, so "& Bob" is flagged only inside a list.
pub fn Link.may_hide_name(self) -> Bool { self is :and_word | :with_word | :by | :leaving }

// After a full stop, it shows that the sentence wasn't meant to end there.
pub fn Link.carries_on(self) -> Bool { self is :and_word | :ampersand | :with_word }

// This is for where a capital matters. "And" may begin a sentence, and BY may be a name.
pub table small_link_of(token: Str) -> Link {
  "and"                   => :and_word
  "&"                     => :ampersand
  "with"                  => :with_word
  "by"                    => :by
  "followed" or "pursued" => :followed
  "then"                  => :then
  "leaving"               => :leaving
  "but" or "except"       => :except
  "all"                   => :everyone
  "omnes"                 => :omnes
  "a" or "an" or "the"    => :article
  ","                     => :comma
  else                    => :other
}

// The token may be in any case.
pub fn link_of(token: Str) -> Link {
  lowercase = token.lower_ascii()
  if verb_of(lowercase) is none { small_link_of(lowercase) } else { :verb }
}

// Returns the link that these tokens end with, not counting an article.
pub fn last_link(tokens: [Str]) -> Link {
  for token in reverse tokens {
    link = link_of(token)
    if link is not :article { return link }
  }

  :other
}

// Whether these tokens begin with "followed by" or "pursued by", in small letters.
pub fn is_followed_by(tokens: [Str]) -> Bool {
  tokens is [first, second, ..]
    and small_link_of(first) is :followed
    and small_link_of(second) is :by
}
