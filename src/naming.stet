// Every way to compare names, in order of what hangs on it. Only `name_key` can give anyone a
// credit. The looser ways can discount a confirmation or prompt the archivist, so nobody gains by
// joining under a name that's like another's.
import text_search
import unicode
import ./brief
import ./state { State }

// ## What gives a credit

// Two spellings are one name if they differ only in capitals, or in the spaces and punctuation
// between their words. A phone curls the quotes around a nickname, and a desk keyboard doesn't.
// Matches are saved under this key, so a change to it would lose them.
pub fn name_key(name: Str) -> Text {
  var plain = unicode.name_key(name)
  for mark in ["\"", "“", "”", "'", "‘", "’", ".", ","] { plain = plain.replace(mark, " ") }
  plain.words().list().join(" ")
}

expect name_key("Lloyd “Tick” O’Neil Jr.") == name_key(` lloyd  "tick" o'neil jr`)
expect name_key("‘Tick’ Ó Néill, Lloyd") == name_key("tick ó néill lloyd")
expect name_key("Lloyd O'Neil") != name_key("Lloyd O'Neil Jr.")

// ## What discounts a confirmation
// An unmatched name that a credit rests on is taken to be the claimant's if they go by it, or if it
// resembles a name of theirs.

pub fn goes_by(db: State, account_id: Str, name: Str) -> Bool {
  claim result == brief.goes_by(db, account_id, name)

  theirs = db.names_of(account_id)
  is_found = theirs.any(own => are_spelled_alike(name, own))
  prove is_found == (any own: Text { theirs.has(own) and are_spelled_alike(name, own) })
  is_found
}

pub fn resembles(db: State, account_id: Str, name: Str) -> Bool {
  claim result == brief.resembles(db, account_id, name)

  theirs = db.names_of(account_id)
  is_found = theirs.any(own => share_two_words(name, own))
  prove is_found == (any own: Text { theirs.has(own) and share_two_words(name, own) })
  is_found
}

// Whether these have the same letters, as "J.J. O'Neil" and "JJ ONeil" have.
pub fn are_spelled_alike(name: Str, other: Str) -> Bool { letters_of(name) == letters_of(other) }

// Unicode counts the apostrophe in OʼNeil as a modifier letter.
pub fn letters_of(name: Str) -> Text {
  var letters = ""
  for c in text_search.fold(name_key(name)).chars {
    if unicode.is_word_char(c) and unicode.category(c) is not :modifier_letter {
      letters.push_char(c)
    }
  }

  letters
}

// Whether these have two different words in common, as "Delroy “Bassie” Grant" and "Grant, Delroy"
// have. `looks_like` is another rule, with other answers.
pub fn share_two_words(name: Str, other: Str) -> Bool {
  (words, other_words) = (words_of(name), words_of(other))
  Set.of(words.filter(word => has_word(other_words, word))).size >= 2
    or Set.of(other_words.filter(word => has_word(words, word))).size >= 2
}

// O'Neil and U-Roy are each one word, so that two people don't share two by a surname alone.
fn words_of(name: Str) -> List<Text> {
  var spaced = ""
  for c in text_search.fold(name).chars {
    if unicode.is_word_char(c) {
      spaced.push_char(c)
    } else if not is_within_word(c) {
      spaced.push(' ')
    }
  }

  spaced.words().list().map(letters_of).filter(word => not word.is_empty())
}

fn is_within_word(c: Char) -> Bool {
  c is '\'' | '‘' | '’' | '-' | '‐' | '‑' or unicode.category(c) is :format
}

// A word may be in pieces, as JJ is in "J.J. Brown", and O'Neil is in a match's key.
fn has_word(words: [Text], word: Str) -> Bool {
  for start in 0..words.size {
    var rest = word
    for piece in words[start..] {
      rest = rest.strip_prefix(piece) else break
      if rest.is_empty() { return true }
    }
  }

  false
}

// ## What's only a hint to the archivist

// Two such accounts may be one person, which only she can find out. The review cautions her.
pub fn are_namesakes(db: State, one_id: Str, other_id: Str) -> Bool {
  one_id != other_id and db.names_of(one_id).any(name => goes_by(db, other_id, name))
}

// This is worked out once for each name, since Names compares every name with every account.
pub type Spelling { letters: Text, spaced_words: List<Text> }

pub fn Spelling.new(name: Str) -> Spelling {
  spaced_words = text_search.fold(name).words().list().map(word => Text(word))
  Spelling { letters: letters_of(name), spaced_words }
}

// Whether Names points out this account for this name in the archive. Credits often have a nickname
// in the middle, so two words in common are enough. Unlike in `share_two_words`, only a space ends
// a word, its punctuation is part of it, and one that the archive's name repeats counts twice. So
// "Grant, Delroy" resembles Delroy Grant, and isn't pointed out as his.
pub fn looks_like(in_archive: Spelling, account: Spelling) -> Bool {
  in_archive.letters == account.letters
    or in_archive.spaced_words.count(word => account.spaced_words.has(word)) >= 2
}
