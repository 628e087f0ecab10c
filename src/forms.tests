import unicode
import ./music/key { Key }
import ./music/samples
import ./music/word { Sound, Word }

// Each is a mark, a letter that the marks can join, or the two together.
const dotted_signs: List<Sign> = [
  "\u{307}",
  "\u{323}",
  "\u{304}",
  "b",
  "e",
  "\u{1e03}",
  "\u{1e60}",
  "\u{17c}",
  "\u{113}",
  "e\u{304}",
]

type Pick = Int where 0 <= it < 10
type Slot = name | rest | sharp | up | down | short | shorter

fn dotted_style(changes: [(Slot, Pick)]) -> Style {
  var accepted = StyleForm.of(Signs { ..samples.sargam(), octaves: samples.tamil().octaves })
  for (slot, pick) in changes {
    var form = accepted
    sign = dotted_signs[pick]
    match slot {
      :name => form.names[1] = sign
      :rest => form.rest = sign
      :sharp => form.sharp = sign
      :up => if edit form.octaves is some(marks) { marks.up = sign }
      :down => if edit form.octaves is some(marks) { marks.down = sign }
      :short => form.durations[0].sign = sign
      :shorter => form.durations[1].sign = sign
    }

    _ = form.style() catch _ { continue }
    accepted = form
  }

  accepted.style()
}

fn has_marks_in_order(text: Str) -> Bool {
  text.char_list().map(c => unicode.nfd("{c}")).join("") == unicode.nfd(text)
}

test "in any style that's accepted, joining a word's letters and marks doesn't change it" (
  changes: List<(Slot, Pick)>,
) {
  style = dotted_style(changes)
  key = Key { kind: :syllables, scale: scale.of("S R2 G3 P D2"), home: 60, transposition: 0 }
  for sound in List.filled_by(60, at => Sound.pitch(36 + at)) + [:rest, :hold] {
    for division in [1, 2, 4] {
      meant = Word { sound, length: beats.ticks_per_beat / division }
      text = word.write(meant, style, key)
      joined = unicode.nfc(text)
      if not has_marks_in_order(text) or not has_marks_in_order(joined) { continue }

      // Splitting can't give back a sign that has a mark built in, so only then may it be refused.
      found = word.read(joined, style, key)
      expect found == meant or (found is none and joined != text and unicode.nfd(text) != text)
    }
  }
}
