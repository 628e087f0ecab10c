import ./samples { sargam, styles }

fn legend_of(style: Style) -> Legend {
  key = Key { kind: style.kind, scale: scale.of("S R2 G3 P D2"), home: 61, transposition: -2 }
  Legend { style, key, cycle: cycle.of("4+2+2") }
}

fn read_text(text: Str) -> Legend? { heading.read(text.lines())?.legend }

fn sample_text() -> Text { legend_of(sargam()).lines().join("\n") }

expect sample_text() == """
  Home: C#4 (your written Eb4)
  Transposition: -2
  Scale: S R2 G3 P D2
  Cycle: 4+2+2
  Notation: syllables
  Names: S R G M P D N
  Signs: # = sharp   b = flat   z = rest   , = hold   ' = up   . = down
  Beats: / = 1/2   // = 1/4
  """

test "a legend reads back, even if its signs look like its own punctuation" {
  odd = Signs { ..sargam(), sharp: "=", flat: ":", rest: "hold", durations: [] }
  for style in styles() + [odd] {
    expect read_text(legend_of(style).lines().join("\n")) == legend_of(style)
  }
}

test "a damaged legend isn't read" {
  (good, bad) = each(
    ("Home", "House"),
    ("Scale:", "Home: D4\nScale:"),
    ("D N", "D"),
    ("b = flat", "# = flat"),
    ("   . = down", ""),
    ("1/4", "1/2"),
    ("-2", "-49"),
  )

  expect read_text(sample_text().replace(good, bad)) is none
}
