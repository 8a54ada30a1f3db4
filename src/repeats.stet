// Finds wording on a ladder, and wording that's on one twice. The supplier sees wording and not
// rung numbers, so to them two such rungs are one offer.
//
// Having no repeat isn't part of `Ladder`'s type, since a saved ladder may be older than the rule.
import unicode
import ./playbook { Position, Term, Topic }

// Wording that differs only in spacing, invisible characters or how an accent was typed has the
// same key. Its accents are characters of their own.
fn wording_key(wording: Str) -> Text {
  var seen = ""
  for char in wording.chars {
    if not is_invisible(char) { seen.push_char(char) }
  }

  unicode.nfd(seen)
}

fn is_invisible(char: Char) -> Bool {
  char.is_space() or unicode.is_default_ignorable(char) or unicode.category(char) is :control
}

// The letters and digits, with their accents and without their case. Every kind of I is an i.
fn letters_key(wording: Str) -> Text {
  var key = "", accented: Char? = none
  for char in unicode.fold_full(wording_key(wording)).chars {
    if unicode.category(char) is :nonspacing_mark | :spacing_mark {
      is_dot_of_i = char == '\u{307}' and accented == 'i'
      if accented is not none and not is_dot_of_i { key.push_char(char) }
    } else if is_letter_or_digit(char) {
      letter = if char == 'ı' { 'i' } else { char }
      key.push_char(letter)
      accented = letter
    } else {
      accented = none
    }
  }

  key
}

fn is_letter_or_digit(char: Char) -> Bool {
  unicode.is_letter(char)
    or unicode.category(char) is :decimal_number | :letter_number | :other_number
}

pub spec fn is_same_wording(one: Str, other: Str) -> Bool { wording_key(one) == wording_key(other) }

// Wordings that have the same letters are near, unless they're the same.
pub spec fn has_same_letters(one: Str, other: Str) -> Bool {
  letters_key(one) == letters_key(other)
}

// No ladder has the same wording twice, word for word.
pub spec fn has_no_repeat(topics: [Topic]) -> Bool {
  every topic in topics {
    every later in 0..topic.ladder.size {
      every earlier in 0..later { topic.ladder[earlier].wording != topic.ladder[later].wording }
    }
  }
}

// Whether an earlier rung has this one's wording, word for word.
pub fn is_repeat(ladder: [Position], rung: Size) -> Bool {
  rung < ladder.size and ladder[..rung].any(earlier => earlier.wording == ladder[rung].wording)
}

// The first rung that has this wording.
pub fn rung_of(ladder: [Position], wording: Str) -> Size? {
  claim match result {
    some(rung) => rung < ladder.size and is_same_wording(ladder[rung].wording, wording)
    none => every position in ladder { not is_same_wording(position.wording, wording) }
  }

  key = wording_key(wording)
  ladder.find_where(position => wording_key(position.wording) == key)
}

// The first rung that has this wording's letters and digits.
pub fn rung_near(ladder: [Position], wording: Str) -> Size? {
  claim if result is some(rung) {
    rung < ladder.size and has_same_letters(ladder[rung].wording, wording)
  }

  claim every rung, position in ladder {
    if has_same_letters(position.wording, wording) { result is some(first) and first <= rung }
  }

  key = letters_key(wording)
  ladder.find_where(position => letters_key(position.wording) == key)
}

// The first rung that has the wording of an earlier one on its ladder.
pub fn first_repeat(topics: [Topic]) -> Term? {
  claim if result is none { has_no_repeat(topics) }

  for index, topic in topics {
    keys = topic.ladder.map(position => wording_key(position.wording))
    for rung, key in keys {
      if keys[..rung].has(key) { return Term { topic: index, rung } }
    }
  }

  none
}
