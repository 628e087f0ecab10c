// A list of signs and what they mean, on one line, as in "# = sharp   b = flat".
import ./style { Sign }
import ./text_lemmas { is_tidy, is_word }

pub data Gloss { sign: Sign, meaning: Text }

pub spec fn lists(text: [u8], glosses: [Gloss]) -> Bool {
  words = text.word_list()
  words.size == 3 * glosses.size and every at in 0..glosses.size {
    words[3 * at] == glosses[at].sign
      and words[3 * at + 1] == "="
      and words[3 * at + 2] == glosses[at].meaning
  }
}

pub spec fn have_own_meanings(glosses: [Gloss]) -> Bool {
  every at in 0..glosses.size {
    every other in 0..at { glosses[at].meaning != glosses[other].meaning }
  }
}

pub fn write(glosses: [Gloss]) -> Text {
  proved require every gloss in glosses { is_word(gloss.meaning) }
  claim lists(result, glosses) and (glosses.is_empty() or is_tidy(result))

  var text = ""
  for at, gloss in glosses {
    invariant lists(text, glosses[..at]) and if at == 0 { text.is_empty() } else { is_tidy(text) }

    proof three_more_words(text, gloss.sign, gloss.meaning)
    if at > 0 { text.add("   ") }
    text.add("{gloss.sign} = {gloss.meaning}")
  }

  text
}

proof fn three_more_words(text: [u8], sign: [u8], meaning: [u8]) {
  require is_word(sign), is_word(meaning)

  added = sign + " = " + meaning
  claim added.word_list() == [sign, "=", meaning]
  claim (text + "   " + added).word_list() == text.word_list() + added.word_list()

  text_lemmas.words_rejoin([sign, "=", meaning])
  prove added == [sign, "=", meaning].join(" ")
  text_lemmas.words_around_space([], " " + added)
  text_lemmas.words_around_space(text, "  " + added)
}

// Returns each meaning's sign, in the order that they're listed.
pub fn read(text: Str) -> Map<Text, Sign>? {
  claim every glosses: List<Gloss> {
    if lists(text, glosses) and have_own_meanings(glosses) {
      result is some(signs) and holds(signs, glosses)
    }
  }

  var signs = Map<Text, Sign>()
  words = text.words().list()
  if words.size % 3 != 0 { return none }
  for at in 0..words.size / 3 {
    invariant every glosses: List<Gloss> {
      if lists(text, glosses) { holds(signs, glosses[..at]) }
    }

    (sign, equals, meaning) = (words[3 * at], words[3 * at + 1], words[3 * at + 2])
    if equals != "=" or signs.has(meaning) { return none }
    signs[meaning] = try Sign.of(sign)
  }

  signs
}

pub spec fn holds(signs: Map<Text, Sign>, glosses: [Gloss]) -> Bool {
  signs.size == glosses.size and every at in 0..glosses.size {
    signs.entry_list()[at].key == glosses[at].meaning
      and signs.entry_list()[at].value == glosses[at].sign
  }
}
