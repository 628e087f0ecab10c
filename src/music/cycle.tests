const beat = ticks_per_beat

expect parse("4+2+2")?.text() == "4+2+2"
expect parse(each("", "0", "33", "4+", "4 + 2", "-4", "1+".repeat(16) + "1")) is none

test "bars fall where sections end" {
  adi = of("4+2+2")
  expect adi.bar_at(each(0, beat, 4 * beat - 1, 4 * beat + 1, 10 * beat)) is none
  expect adi.bar_at(each(4, 6, 12, 14) * beat) == :section_end
  expect adi.bar_at(each(8, 16) * beat) == :cycle_end
}

test "a section starts at its bar" {
  adi = of("4+2+2")
  expect adi.left_in_section(each(0, 8 * beat)) == 4 * beat
  expect adi.left_in_section(4 * beat) == 2 * beat
  expect adi.left_in_section(8 * beat - 1) == 1
}

expect of("4+2+2").place(0) == "cycle 1, beat 1"
expect of("4+2+2").place(10 * beat + beat / 2) == "cycle 2, beat 3 + 1/2"
