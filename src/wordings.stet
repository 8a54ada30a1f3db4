// Matches wording with the rungs of a ladder, as README.md defines it:
// - Two wordings are the *same* if they differ only in spacing, invisible characters or how an
//   accent was typed.
// - Otherwise they're *near* if their letters and digits match, whatever their case.
// - A *repeat* is a rung whose wording is the same as an earlier one's. New ones are refused, but
//   that isn't part of `Ladder`'s type, since a saved ladder may be older than the rule.
import unicode
import ./playbook { Position, Term, Topic }
import ./verbatim { has_no_verbatim_copy }

// Wordings are the same if their keys are equal. A key's accents are characters of their own.
fn wording_key(wording: Str) -> Text {
  var seen = ""
  for char in wording.chars {
    if not is_invisible(char) { seen.push_char(char) }
  }

  unicode.nfd(seen)
}

fn is_invisible(char: Char) -> Bool {
  char.is_space() or unicode.is_default_ignorable(char) or unicode.category(char) is :control
}

const dot_above = '\u{307}'

// The letters and digits, with their accents and without their case. Every kind of I is an i.
fn letters_key(wording: Str) -> Text {
  // An accent follows the character that it's on, and is kept only if that is. Otherwise `≠`, which
  // is `=` and an accent, would leave its stroke on the letter before it.
  var key = "", base_letter: Char? = none
  for char in unicode.fold_full(wording_key(wording)).chars {
    if unicode.category(char) is :nonspacing_mark | :spacing_mark {
      // The Turkish `İ` has become an `i` and a dot, and has to match a plain `i`.
      is_dot_of_i = char == dot_above and base_letter == 'i'
      if base_letter is not none and not is_dot_of_i { key.push_char(char) }
    } else if is_letter_or_digit(char) {
      letter = if char == 'ı' { 'i' } else { char }
      key.push_char(letter)
      base_letter = letter
    } else {
      base_letter = none
    }
  }

  key
}

fn is_letter_or_digit(char: Char) -> Bool {
  unicode.is_letter(char)
    or unicode.category(char) is :decimal_number | :letter_number | :other_number
}

pub spec fn is_same_wording(one: Str, other: Str) -> Bool { wording_key(one) == wording_key(other) }

pub spec fn is_same_or_near(one: Str, other: Str) -> Bool { letters_key(one) == letters_key(other) }

// The first rung whose wording is the same as this.
pub fn rung_same_as(ladder: [Position], wording: Str) -> Size? {
  claim match result {
    some(rung) => rung < ladder.size and is_same_wording(ladder[rung].wording, wording)
    none => every position in ladder { not is_same_wording(position.wording, wording) }
  }

  key = wording_key(wording)
  ladder.find_where(position => wording_key(position.wording) == key)
}

// The first rung whose wording is near this, or the same.
pub fn rung_near(ladder: [Position], wording: Str) -> Size? {
  claim if result is some(rung) {
    rung < ladder.size and is_same_or_near(ladder[rung].wording, wording)
  }

  claim every rung, position in ladder {
    if is_same_or_near(position.wording, wording) { result is some(first) and first <= rung }
  }

  key = letters_key(wording)
  ladder.find_where(position => letters_key(position.wording) == key)
}

// A verbatim copy is one kind of repeat, so a playbook with no repeat has none.
pub fn first_repeat(topics: [Topic]) -> Term? {
  claim if result is none { has_no_verbatim_copy(topics) }

  for index, topic in topics {
    keys = topic.ladder.map(position => wording_key(position.wording))
    for rung, key in keys {
      if keys[..rung].has(key) { return Term { topic: index, rung } }
    }
  }

  none
}
