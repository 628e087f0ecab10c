# Reviews

## 2027-01-08, of c584e9f

One minor bug, which needs a very large session. No part, reading or report was wrong, and nothing
that was saved was lost.

### Bug: a repeated change of home note doesn't get its report, if that's over about 1 MB

- **Input.** In a session at C4, define 50 instruments, `i0` to `i49`, from C4 to C6. Enter 100
  melodies in Mohanam, `Cue 0` to `Cue 99`, each with 45 phrases of `S R G P`. Send `PUT /home` with
  `{"home":"B3"}` and an `idempotency-key`. Send it again, as a client would if the reply were lost.
- **Right answer.** The first reply: 200, with every phrase `newly_moved`. NOTES.md says that a
  repeated write gets its first reply, and rule 5 says that the arranger is shown those phrases.
- **What it did.** The repeat got 409 `already_done`, which says to fetch the current state instead.
  `GET /fit`, and the same `PUT` with no key, then list no melodies, since they compare B3 with B3. So
  the arranger has to change the home note back to see the report. With 40 phrases (982 KB, against
  1,057 KB), the repeat got its report.

### Known gaps that could hurt, for the owner to decide

Each was tried. The owner's tickets have already accepted all but the first two.

- **A retake hides a note that's held across either end.** Cycle 2 of `S R G P , , D S^ , , , ,` is
  `2  [1] P , D S^ ||`. A player strikes the P afresh, and stops the S^ four beats early, which matters
  if the retake is cut into the first take. NOTES.md asks about the start, but not the end.
- **A retake's reading has no phrase or cycle numbers, and its `Retake` line isn't checked.** Cycles 3
  to 4 read back with no complaint under `Retake: cycles 1 to 2 of 5`, with phrase 2 first in the list.
- **Reordered marks aren't always refused,** though README.md said that they were. Take a style whose
  up mark is U+0307, with U+0332 for 1/2 a beat and U+0332 U+0307 for 3/4. `S` U+0307 U+0332 is entered
  as C5 for 1/2. In Unicode's form NFD, it's accepted as C4 for 3/4.
- **A scoring follows phrase numbers.** A copyist swapped two phrases, and got 200. The flute then had
  the other phrase, and nobody was told.
- **Parts from two scorings have the same top lines,** even when they give opposite phrases.
- **Damage that keeps every duration is read.** A part ending `D S^` that was cut short at `D S` read
  back an octave lower.
- **Signs can be confused.** A style with a Latin P and a Greek one is accepted. In a part whose signs
  clash once split, as an old style's may, C5 read as D4 once it was put into form NFC.
- **Anyone can add any account to a crew.** Three strangers put 150 sessions in one player's list.

### What was tried

- 500 random melodies against a separate model with its own reader: 2,000 whole parts, 6,000 retakes,
  their readings and 500 reports. They had six styles (among them Tamil and digits), random scales,
  cycles, scorings and transpositions, and home notes from C-1 to G9. Every pitch, duration, mark, flag,
  bar line and notice agreed, after each entry had been fetched and sent back in a random style.
- Odd `cycles` values and queries, titles, account names, signs, words and misspelled fields.
- Reading back a part and a retake that were cut at every character or had lost each line, and a part
  that was doubled, or saved with CRLF or a byte order mark.
- A stranger, a player, a dismissed copyist, and a new account with a deleted one's name. Repeats, also
  after a restart. Races between corrections, a scoring and a deletion.
- Five kills during 2,700 corrections, a second server on the same data, and a data file cut short.
- An account with 50 sessions of 100 of the largest melodies, restarted and then deleted, and 4 MB
  entries and readings. No request took two seconds, even with six of the largest reports at once.
