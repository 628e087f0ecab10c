# Session Part Templates

This is an HTTP service for a recording session in which some players read syllables and others read
Western note names. The arranger defines scales, notation styles and instruments, and copyists enter
each melody once. Each musician then fetches their own part as text, in their own notation and for
their own instrument. When the singer's home note changes, the service shows which phrases no longer
fit.

## Trying it

Build the server and start it:

    stet build
    tmp/main

It listens on `HOST` (127.0.0.1) and `PORT` (8080), and keeps its data in the folder `DATA` (data).
**Run it on a network that the studio trusts,** since anyone who can reach it may sign up.

Run the rest in a second terminal, with curl and Python. Ann opens a session, defines what it needs,
gives Joe the clarinet and enters a melody in syllables. Joe then fetches his part.

```sh
url=http://127.0.0.1:8080
field() { python3 -c "import json, sys; print(json.load(sys.stdin)['$1'])"; }
join() { curl -s $url/join --json '{"name":"'$1'","password":"a long password"}' | field token; }
ann=$(join ann) joe=$(join joe)
as() { token=$1; shift; curl -s -H "Authorization: Bearer $token" "$@"; }

session=$url/sessions/$(as $ann $url/sessions --json '{"title":"Reel 1","home":"C4"}' | field id)
as $ann -X PUT $session/scales/mohanam --json '{"notes":"S R2 G3 P D2"}'
as $ann -X PUT $session/styles/sargam --json '{"kind":"syllables",
  "names":["S","R","G","M","P","D","N"], "sharp":"#", "flat":"b", "rest":"z", "hold":",",
  "octaves":{"up":"^","down":"."}, "durations":[{"sign":"/","beats":"1/2"}]}'
as $ann -X PUT $session/styles/letters --json '{"kind":"western",
  "names":["C","D","E","F","G","A","B"], "sharp":"#", "flat":"b", "rest":"r", "hold":"~",
  "durations":[{"sign":":h","beats":"2"},{"sign":":e","beats":"1/2"}]}'
as $ann -X PUT $session/instruments/clarinet --json '{"lowest":"D3","highest":"Bb6","transposition":-2}'
as $ann -X PUT $session/crew/joe --json '{"role":"player",
  "plays":{"instrument":"clarinet","style":"letters"}}' > /dev/null

melody=$session/melodies/$(as $ann $session/melodies --json '{"title":"Opening",
  "scale":"mohanam", "style":"sargam", "cycle":"4+2+2",
  "phrases":["G , G/ R/ S | M P | D S^ ||", "S. R. G. P. | D. , | S , ||"]}' | field id)

as $joe $melody/part
```

```text
Session: Reel 1
Melody: Opening (revision 1)
Instrument: clarinet
Range: D3 to Bb6, sounding
Home: C4 (your written D4)
Transposition: -2
Scale: S R2 G3 P D2
Cycle: 4+2+2
Notation: western
Names: C D E F G A B
Signs: # = sharp   b = flat   r = rest   ~ = hold
Beats: :h = 2   :e = 1/2
Length: 16 beats

1  [1] F#4:h F#4:e E4:e D4 | G4? A4 | B4 D5 ||
2  [2: moved up 1 octave] D4 E4 F#4 A4 | B4:h | D5:h ||

? Phrase 1, cycle 1, beat 5: G4 is outside the scale.
```

The top lines say how to read the part, and then each cycle has a numbered line. `[2]` starts the
second phrase, which was too low for the clarinet, and is already written an octave higher. `?` flags a
note outside the scale, and `!` would flag one that the instrument can't play. Each flag has a notice
at the end, and no note is ever corrected for you.

Now the singer wants to go up a tone, so Ann changes the home note:

```sh
as $ann -X PUT $session/home --json '{"home":"D4"}'
```

The reply says that the clarinet can now play phrase 2 as it was entered. Your melody's `id` will differ.

```json
{"from":"C4","to":"D4","melodies":[{"id":"0664914855c8e8151093da4d0c08d16c","title":"Opening",
  "instruments":{"clarinet":{"newly_unplayable":[],"still_unplayable":[],"newly_moved":[],"fits_again":[2]}}}]}
```

## The notation

- A **scale** lists its notes from S, R1 to R3, G1 to G3, M1, M2, P, D1 to D3 and N1 to N3.
- An **instrument** has a range in sounding pitches, where middle C is C4. Its `transposition` is
  the sounding pitch minus the written one, in semitones.
- A **style** has seven names, in any script. `syllables` count from the home note and follow the
  scale, and `western` names count from C. Octave marks repeat, and a Western style without them
  numbers its octaves. A style in which two words could have the same characters is refused.
- A **word** is a name, any sharps or flats, an octave and a duration mark, in that order. It lasts
  one beat if it has no mark, and any duration can be written in beats, as in `S(1/3)`. A rest or a
  hold takes a duration too, and a hold lengthens what's before it.
- A **cycle** such as `4+2+2` gives the beats in each of its sections. `|` ends a section, and `||`
  ends the cycle. A copyist may leave them out.
- A **phrase** that an instrument can't play moves as a whole, by the fewest octaves that make all of
  it playable. If no number does, it stays where it is, and the notes that are out of range are flagged.

## Changing the home note

The music moves with the home note, so Western parts change and syllables stay the same. `PUT /home`
makes the change, and `GET /fit?home=D4` tries it without changing anything. Both return a report. For
each melody and instrument, it lists each of the instrument's phrases under the first of these that's
true of it:

- `still_unplayable` means that it has a `!` at both home notes.
- `newly_unplayable` means that it has a `!` at just the new one.
- `newly_moved` means that its octave shift has changed, and isn't 0.
- `fits_again` means that its shift has changed, or that it had a `!`.

To see a report again, ask `GET /fit?from=` with the old home note. That uses the melodies, scorings
and instruments as they are now.

## Scoring a melody

Everyone plays all of a melody until the arranger sends it a scoring, with its latest `revision`:

    {"revision":1, "instruments":{"voice":[{"from":2,"to":3}],
      "flute":[{"from":1,"to":1,"octaves":1},{"from":4,"to":4,"octaves":0}]}}

- Each instrument has **passages**, which are runs of phrases that include both ends. Its own can't
  overlap, but instruments may share phrases. Any other phrase is one rest in its part, marked as in
  `[2: tacet]`, and an instrument that's left out is tacet throughout.
- A passage with `octaves`, from -4 to 4, moves by exactly that many at every home note, and any note
  that's then out of range is flagged.
- A passage without moves as a whole, by the fewest octaves that make all of it playable. If no number
  does, each phrase is fitted alone. A phrase of only rests is never moved.
- The reply has the passages in order, and lists the phrases that nobody has as `unplayed`.
- A scoring names a revision but no melody, so you can copy it to another melody at that revision. It
  replaces that melody's scoring, so check where you send it.
- A correction keeps the scoring. One that changes the number of phrases gets 409 `scored`, until the
  arranger removes the scoring. **A scoring follows phrase numbers, so it doesn't notice reordered
  phrases.**
- **Hand out parts again after changing a scoring.** A part doesn't say which scoring it came from, so
  an old printout has the same top lines as a new one.
- A scoring is deleted with its melody. Deleting an instrument that it names gets 409.

## Printing a retake

A part is whole unless you add `?cycles=2-3`, or `?cycles=4` for one cycle. Cycles count from 1, both
ends are included, and a short last cycle counts. Any other value, or a range that the melody doesn't
have, gets 400 `bad_cycles`, which says how many cycles there are. With `?cycles=2`, Joe's part at C4
ends like this:

```text
Retake: cycle 2 of 2
Length: 8 beats

2  [2: moved up 1 octave] D4 E4 F#4 A4 | B4:h | D5:h ||
```

Cycles and phrases keep the numbers and octaves that they have in the whole part, and the notices and
the `Length` are just for the music that's printed. A retake that starts inside a phrase repeats that
phrase's mark. A note that's held into it is written by name, with its flags and notices. Each end that
cuts a note has a notice too, after any others, at the place where the note starts in the retake. Rests
and tacet phrases get none.

    * Phrase 1, cycle 2, beat 1: P began 1 beat before the retake.
    * Phrase 1, cycle 2, beat 4: S^ is held 4 beats after the retake.

## Reading a part back

Send a part's text to `/readings` to get its sounding pitches and durations:

```sh
as $joe $melody/part | as $joe $url/readings --data-binary @-
```

Now that the home note is D4, the reply starts like this:

```text
{"home":"D4","phrases":[{"tacet":false,"octaves_moved":0,"notes":[
  {"sounds":"F#4","beats":"2","outside_scale":false,"unplayable":false},
```

A reading goes by the part's own top lines, whatever has changed in the session since, so it can check
a part that was changed by hand. It works out each note's `outside_scale` and `unplayable` from the
`Scale` and `Range` lines, whichever flags are printed. Only if there's no `Range` line that can be
understood is `!` repeated as it's printed. It also says whether each phrase is `tacet`. A part gets
400 if it has a pitch in a tacet phrase, or if its music isn't the `Length` that it gives.

## Routes

`POST /join` and `POST /login` take `name` and `password`, and return a bearer `token`, which the
other routes need. There are also `POST /logout`, `DELETE /me` and a public `GET /healthz`. An error
has an `error` code and a `message`. Below, the arranger may do all that a copyist may.

| Route | Who | What it does |
|-|-|-|
| `POST /sessions` | anyone | Opens a session with `title` and `home`. The caller is its arranger |
| `GET /sessions` | anyone | Lists the caller's sessions. Pass `next` as `?from=` for more |
| `POST /readings` | anyone | Reads a part's text back to sounding pitches and durations |
| Under `/sessions/:session` | | |
| `GET` | crew | Shows the session |
| `DELETE` | arranger | Deletes it, with all that's in it |
| `GET /crew`, `/definitions`, `/melodies` | crew | Lists those |
| `PUT`, `DELETE /crew/:name` | arranger | Sets an account's `role` (`copyist` or `player`) and what it `plays`. Anyone may remove themselves |
| `PUT`, `DELETE /scales/:name`, `/styles/:name`, `/instruments/:name` | arranger | Defines or deletes one |
| `POST /melodies` | copyist | Enters a melody, and lists its notes outside the scale. Western names need `home` too |
| `GET /melodies/:id?style=NAME` | copyist | Returns its `entry` in that style, with a `version`. Add `&scale=NAME` to have it spelled for another scale, which sending it back moves it to |
| `PUT /melodies/:id` | copyist | Corrects it. Send back what `GET` returned, edited. Another melody's `version` gets 409 `stale` |
| `DELETE /melodies/:id?revision=N` | copyist | Deletes it. The list of melodies and a part show its revision, and any but the latest gets 409 `stale` |
| `GET /melodies/:id/scoring` | crew | Shows its scoring, or gets 404 if it has none |
| `PUT`, `DELETE /melodies/:id/scoring` | arranger | Replaces or removes it. A `revision` that isn't the latest gets 409 `stale` |
| `GET /melodies/:id/part` | crew | The caller's own part. Add `?cycles=2-3` for a retake |
| `GET /melodies/:id/parts/:instrument/:style` | copyist | Any part. It takes `cycles` too |
| `GET /fit?from=C4&home=D4` | crew | Reports what going from one home note to another does, and changes nothing. Each is the session's if it's left out. Write # as %23 |
| `PUT /home` | arranger | Changes the `home` note, and returns the same report |

`GET /fit` gets 400 for an empty value, or a parameter that it doesn't know, and the reply's `field`
names it.

## Limits

**Sizes**
- An arranger has at most 50 sessions. A session has at most 200 people, and 100 each of scales,
  styles, instruments and melodies.
- A melody has at most 100 phrases, 2,000 notes and rests, and 10,000 beats. Its notes are within 127
  semitones of the home note, and its cycle has at most 16 sections of up to 32 beats. A duration is a
  whole number of 10,080ths of a beat, and any other is refused rather than rounded.
- A scoring has at most 1,000 passages. A style has at most 24 duration marks, and a sign has at most
  16 bytes as it's sent. A transposition is at most four octaves, and a home note or the end of a range
  is from C-1 to G9.

**Accounts and the server**
- Anyone who signs up may open sessions, and add any account to a crew without asking. One account at
  its limits holds about 230 MB of the server's memory, and more with scorings, so enough strangers
  could fill it and stop everyone's writes.
- A name that has an `@`, and doesn't start with one, is taken for an email address, and signing up
  with it gets 400 `bad_name`. An older account that has such a name can log in, but can't be added to
  a crew or given an instrument, even in a session that it arranges.
- A write that's repeated with its `idempotency-key` gets its first reply, if that was at most 1 MiB
  (1,048,576 bytes), or 2,000 bytes while the server's memory was half full. Otherwise it gets 409
  `already_done`, and isn't done again. NOTES.md lists the repeats that differ.
- `/healthz` only shows that the server answers. It can say `ok` while writes are failing.

**Readings**
- Damage that leaves every duration as it was, such as a lost octave mark, can go unnoticed. So can a
  lost last line, in an old part that has no `Length`.
- A retake's reading lists just the phrases and notes that are printed, without their phrase or cycle
  numbers, and what its `Retake` line says isn't checked.

**Accents and combining marks**
- A word that has no meaning as it's typed is tried once more, with each character split by Unicode's
  canonical decomposition. So `Ṡ` is read as `S` and a combining dot, in an entry or in a part. Parts
  print signs as they were defined.
- A style is refused if its signs would clash once they're split. One that was saved with such a clash
  still works, but its parts can read as other notes once an editor has joined their letters and marks.
- Marks that an editor has reordered aren't put back. One that normalizes text moves an underline
  ahead of a dot above. That word is then refused, unless its marks mean something else in the new
  order, and then it's read as that.
- Signs that only look alike, such as a Latin and a Greek P, are different signs, and a style that has
  both isn't noticed. Nor does `e` with a combining accent match a sign that's defined as `é`.

## What is proved, and what is only tested

`stet prove` checks the proofs, and `stet test --scripts` runs the tests. These are proved, for every
melody, scale and style that can be saved:

- **An entry** is stored as exactly the pitches and durations that its words mean, and the entry that
  a copyist fetches means the notes that are stored. Its music is refused only if it has no meaning, has
  an empty phrase or no phrases, or passes a limit. The copyist is shown exactly the places of the notes
  outside the scale.
- **A part** has exactly the phrases that its instrument is given, each on the same beat as in every
  other part. They read back as the stored notes and durations, moved only by the octaves that are
  marked, and those follow the rules above. It's in the style that was asked for, and has the
  instrument's range and transposition. Exactly the notes that are out of range or outside the scale
  are flagged, and each has a notice.
- **A retake** is accepted exactly if the melody has its cycles. It has the whole part's numbers, marks,
  pitches and flags for those cycles, and a notice for each end that cuts a note.
- **A reading** flags exactly the notes that are outside its part's own scale, and outside its range if
  its `Range` line is like those that are printed. Working that out changes nothing else.
- **A report** covers every melody on every instrument, and agrees with the parts at its two home notes.
  A phrase that's given and isn't listed can still be played in the octave that it had.
- **A session's data** is read only for its crew, or by the rules that check a change, and is deleted
  with the session. Only the arranger changes the session, its definitions, its crew and its scorings,
  though anyone else may leave, and a deleted melody takes its scoring along. Only the arranger and
  copyists change melodies, and a new home note or definition never rewrites one. The arranger is never
  replaced, and whatever a melody, a scoring or a player's seat names exists when it's saved.
- **A correction, a scoring or a deletion of a melody** is saved only if it names the melody's latest
  revision, and a correction only if its `version` is that melody's own. Each correction makes the next
  revision, and keeps a scored melody's number of phrases.

The proofs are about the code that the routes call, and they take what a word means from spec functions
that are written apart from that code. They trust the libraries for Unicode's tables, signing in,
storing data and never giving out an id twice. They don't rule out an overflow, or a request that runs
out of time or memory, and they say nothing of data that was saved in some other way.

The quotas, and that a definition in use isn't deleted, are checked on every call rather than proved.
Each part is also read back before it's sent.

The rest is only tested:

- Each route gives the proved code the right caller, instrument, style, home note and revision, and
  sends what it returns. Each role may read what it should, and no reply to an outsider depends on what
  a session holds, though how long a reply takes isn't tested.
- The sixteen notes have the right pitches, Western names are entered at concert pitch, and single bar
  lines fall where they should. Notes are spelled as NOTES.md says, and a part's heading spells the
  home note as its music does.
- The notices have the right wording and order, and none is repeated. The `Session`, `Melody`,
  `Instrument` and `Retake` lines say what they should.
- Bad styles, scorings, names and queries are refused, and so are damaged parts, and corrections whose
  scale or style has changed. A good scoring is saved as it was sent. Joining a word's letters and marks
  doesn't turn it into another word, in a style that's accepted today.
- Saved data survives simultaneous edits, crashes and disk faults. The most extreme notes cause no
  overflow, and test/largest.py runs the largest session that the limits allow.
