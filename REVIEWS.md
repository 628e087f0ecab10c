# Reviews

## 2027-01-08, of c584e9f

One minor bug, which needs a very large session. No part, reading or report was wrong, and nothing
that was saved was lost.

### Bug: a repeated change of home note doesn't get its report, if that's over about 1 MB

- **Input.** In a session at C4, define 50 instruments, `i0` to `i49`, from C4 to C6. Enter 100
  melodies in Mohanam, `Cue 0` to `Cue 99`, each with 45 phrases of `S R G P`. Send `PUT /home` with
  `{"home":"B3"}` and an `idempotency-key`. Send it again, as a client would if the reply were lost.
- **Right answer.** The first reply: 200, with every phrase `newly_moved`. NOTES.md says that a
  repeated write gets its first reply, and rule 5 says that the arranger is shown those phrases.
- **What it did.** The repeat got 409 `already_done`, which says to fetch the current state instead.
  `GET /fit`, and the same `PUT` with no key, then list no melodies, since they compare B3 with B3. So
  the arranger has to change the home note back to see the report. With 40 phrases (982 KB, against
  1,057 KB), the repeat got its report.

### Known gaps that could hurt, for the owner to decide

Each was tried. The owner's tickets have already accepted all but the first two.

- **A retake hides a note that's held across either end.** Cycle 2 of `S R G P , , D S^ , , , ,` is
  `2  [1] P , D S^ ||`. A player strikes the P afresh, and stops the S^ four beats early, which matters
  if the retake is cut into the first take. NOTES.md asks about the start, but not the end.
- **A retake's reading has no phrase or cycle numbers, and its `Retake` line isn't checked.** Cycles 3
  to 4 read back with no complaint under `Retake: cycles 1 to 2 of 5`, with phrase 2 first in the list.
- **Reordered marks aren't always refused,** though README.md said that they were. Take a style whose
  up mark is U+0307, with U+0332 for 1/2 a beat and U+0332 U+0307 for 3/4. `S` U+0307 U+0332 is entered
  as C5 for 1/2. In Unicode's form NFD, it's accepted as C4 for 3/4.
- **A scoring follows phrase numbers.** A copyist swapped two phrases, and got 200. The flute then had
  the other phrase, and nobody was told.
- **Parts from two scorings have the same top lines,** even when they give opposite phrases.
- **Damage that keeps every duration is read.** A part ending `D S^` that was cut short at `D S` read
  back an octave lower.
- **Signs can be confused.** A style with a Latin P and a Greek one is accepted. In a part whose signs
  clash once split, as an old style's may, C5 read as D4 once it was put into form NFC.
- **Anyone can add any account to a crew.** Three strangers put 150 sessions in one player's list.

### What was tried

- 500 random melodies against a separate model with its own reader: 2,000 whole parts, 6,000 retakes,
  their readings and 500 reports. They had six styles (among them Tamil and digits), random scales,
  cycles, scorings and transpositions, and home notes from C-1 to G9. Every pitch, duration, mark, flag,
  bar line and notice agreed, after each entry had been fetched and sent back in a random style.
- Odd `cycles` values and queries, titles, account names, signs, words and misspelled fields.
- Reading back a part and a retake that were cut at every character or had lost each line, and a part
  that was doubled, or saved with CRLF or a byte order mark.
- A stranger, a player, a dismissed copyist, and a new account with a deleted one's name. Repeats, also
  after a restart. Races between corrections, a scoring and a deletion.
- Five kills during 2,700 corrections, a second server on the same data, and a data file cut short.
- An account with 50 sessions of 100 of the largest melodies, restarted and then deleted, and 4 MB
  entries and readings. No request took two seconds, even with six of the largest reports at once.

## 2027-01-08, second review, of 519f872

One very minor bug. No part, reading or report was wrong, and nothing that was saved was lost. The code
hasn't changed since the review above, so its bug and its gaps still stand.

### Bug: repeats of opening a session and of signing up don't follow the rule in NOTES.md

NOTES.md says that a write that's repeated with its `idempotency-key` gets its first reply, unless that
showed a session in which the caller has since lost their role. Then it's refused.

- **Opening a session.** Send `POST /sessions` with `{"title":"T","home":"C4"}` and a key, delete that
  session, and repeat the `POST`. It should be refused. It got 201, with the deleted session's id and
  `"role":"arranger"`, while `GET /sessions` listed nothing. It shows only what the caller already knew.
- **Signing up.** Send `POST /join` for `bob` twice with one key, as if the first reply were lost. The
  repeat should get the first reply. It got 409 `taken`, as if someone else had the name. Logging in
  works, but a repeated `POST /login` also gets a new token, and not the first one.

### More gaps that could hurt, for the owner to decide

Each was tried.

- **A hand-corrected part's reading can call an unplayable note playable,** since flags are repeated as
  they're printed. In Mohanam at C4, a flute's `D4` was changed to `F3`. It read back with `unplayable`
  and `outside_scale` both false, though the part's own `Range` line starts at C4.
- **Strangers can block other people's entries.** With `STET_MEMORY=200M`, about 3,000 of the largest
  melodies filled the server in nine seconds. Another arranger's next 20 entries all got 507, though
  parts were still served, and entries were accepted again three seconds after the flood.
- **A part that was printed before there was a `Length` line** reads back without its last line.
- **An arranger whose old account has an email address as its name can't give themselves an
  instrument,** and can't be replaced. `PUT /crew/:name` says that no account has their name.
- **Western letters don't always follow the scale's degrees,** as NOTES.md says that they do. Where that
  would take a double sharp or flat, another letter is used. At C4, `S R1 G1` is `C4 Db4 D4`. The
  pitches are right, and this looks deliberate.
- **`GET /fit?hom=D4`, or an empty `home`, gets 200 and lists nothing new,** since it compares the home
  note with itself. Only the reply's `to` shows that D4 wasn't tried.
- **`/healthz` says `ok` while writes get 503,** as they did once the data folder had been replaced.

### What was tried

- Upgrades. Builds of 86679a0, 02d8f9a and 241b039 each saved 60 melodies and were killed, and today's
  build opened their data. All 1,560 old parts read back as before, and the 960 from the last two builds
  were the same text when fetched again. Old versions, tokens, idempotency keys and a style with a clash
  still worked. The two builds without scorings refused to open data that had one.
- The Western spelling of all 72 seven-note parent scales, on all 12 written home notes.
- Parts that were indented, wrapped, double-spaced, annotated or had their spaces changed. Each was
  refused, or read as before. A 3.2 MB part, at the highest pitches with the longest signs, read back.
- A full disk, a flipped bit at ten places in the data files, a data folder that was reached by a link
  or replaced while in use, and a restart with memory full.
- 120 account deletions that raced with hiring, opening a session and entering a melody, six of them
  followed by a kill. 200 deletions of a scale and a style that raced with their first use.
- A crew of 200, a 51st session, paging through 301 sessions while leaving some, 38 odd account names,
  17 odd titles, and scorings with repeated keys or extreme numbers.
- An account with 5,000 of the largest melodies, each scored with 990 passages: a change of home note
  among 20 reports at once, a restart, and a kill just after the account was deleted.
