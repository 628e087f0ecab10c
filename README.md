# Session Part Templates

An HTTP service for a recording session in which some players read syllables and others read Western
note names. The arranger defines scales, notation styles and instruments, and copyists enter each
melody once. Each musician then fetches their own part as text, with a line for each rhythmic cycle.
The arranger may score a melody, to say who plays which phrases. Changing the singer's home note shows
which phrases no longer fit. For a retake, a part can be printed with just a few of its cycles.

## Running it

    stet build
    tmp/main

It listens on `HOST` (127.0.0.1) and `PORT` (8080), and keeps its data in the folder `DATA` (data).

**Run it on a network that the studio trusts.** Anyone who can reach it may sign up, open sessions and
add any account to a crew without asking. One account at its limits holds about 230 MB of the server's
memory, and more with scorings, so enough strangers could fill it and stop everyone's writes.

```sh
url=http://127.0.0.1:8080
field() { python3 -c "import json, sys; print(json.load(sys.stdin)['$1'])"; }
join() { curl -s $url/join --json '{"name":"'$1'","password":"a long password"}' | field token; }
ann=$(join ann) joe=$(join joe)
as() { token=$1; shift; curl -s -H "Authorization: Bearer $token" "$@"; }

session=$url/sessions/$(as $ann $url/sessions --json '{"title":"Reel 1","home":"C4"}' | field id)
as $ann -X PUT $session/scales/mohanam --json '{"notes":"S R2 G3 P D2"}'
as $ann -X PUT $session/styles/sargam --json '{"kind":"syllables",
  "names":["S","R","G","M","P","D","N"], "sharp":"#", "flat":"b", "rest":"z", "hold":",",
  "octaves":{"up":"^","down":"."}, "durations":[{"sign":"/","beats":"1/2"}]}'
as $ann -X PUT $session/styles/letters --json '{"kind":"western",
  "names":["C","D","E","F","G","A","B"], "sharp":"#", "flat":"b", "rest":"r", "hold":"~",
  "durations":[{"sign":":h","beats":"2"},{"sign":":e","beats":"1/2"}]}'
as $ann -X PUT $session/instruments/clarinet --json '{"lowest":"D3","highest":"Bb6","transposition":-2}'
as $ann -X PUT $session/crew/joe --json '{"role":"player","plays":{"instrument":"clarinet","style":"letters"}}'

melody=$session/melodies/$(as $ann $session/melodies --json '{"title":"Opening",
  "scale":"mohanam", "style":"sargam", "cycle":"4+2+2",
  "phrases":["G , G/ R/ S | M P | D S^ ||", "S. R. G. P. | D. , | S , ||"]}' | field id)

as $joe $melody/part                                   # the part below
as $joe $melody/part | as $joe $url/readings --data-binary @-
as $ann -X PUT $session/home --json '{"home":"D4"}'    # phrase 2 fits again
```

```text
Session: Reel 1
Melody: Opening (revision 1)
Instrument: clarinet
Range: D3 to Bb6, sounding
Home: C4 (your written D4)
Transposition: -2
Scale: S R2 G3 P D2
Cycle: 4+2+2
Notation: western
Names: C D E F G A B
Signs: # = sharp   b = flat   r = rest   ~ = hold
Beats: :h = 2   :e = 1/2
Length: 16 beats

1  [1] F#4:h F#4:e E4:e D4 | G4? A4 | B4 D5 ||
2  [2: moved up 1 octave] D4 E4 F#4 A4 | B4:h | D5:h ||

? Phrase 1, cycle 1, beat 5: G4 is outside the scale.
```

## The notation

- A **scale** lists its notes from S, R1 to R3, G1 to G3, M1, M2, P, D1 to D3 and N1 to N3.
- An **instrument** has a range in sounding pitches, where middle C is C4. Its `transposition` is
  the sounding pitch minus the written one, in semitones.
- A **style** has seven names, in any script. `syllables` count from the home note and follow the
  scale, and `western` names count from C. Octave marks repeat. A Western style without them numbers
  its octaves. A style in which two words could have the same characters is refused, and so is one
  whose signs would clash once each character is split into its letter and marks. One that was
  saved with such a clash still works, but its parts can read as other notes once an editor has joined
  their letters and marks.
- A **word** is a name, any sharps or flats, an octave and a duration mark, in that order. It lasts
  one beat if it has no mark, and any duration can be written in beats, as in `S(1/3)`. A rest or a
  hold takes a duration too, and a hold lengthens what's before it.
- A word that has no meaning as it's typed is tried once more, with each character split by Unicode's
  canonical decomposition. So `Ṡ` is read as `S` and a combining dot, in an entry or in a part. Parts
  print signs as they were defined. There are two limits:
  - Marks that an editor has reordered aren't put back. One that normalizes text moves an underline
    ahead of a dot above. That word is then refused, unless its marks mean something else in the new
    order, and then it's read as that.
  - Signs that only look alike, such as a Latin and a Greek P, are different signs, and a style that
    has both isn't noticed. Nor does `e` with a combining accent match a sign that's defined as `é`.
- `|` ends a section of the cycle, and `||` ends the cycle. A copyist may leave them out.
- In a part, `[2]` starts a phrase, `?` flags a note outside the scale, and `!` flags one that the
  instrument can't play. A moved phrase is already written where it's to be played.
- A reading works out `outside_scale` and `unplayable` from the part's own `Scale` and `Range` lines,
  whichever flags are printed, so it can check a part that was changed by hand. Only if there's no
  `Range` line that can be understood is `!` repeated as it's printed.
- A part's `Length` is that of all its music, so that a lost last line is noticed.
- `[2: tacet]` starts a phrase that the instrument isn't given, which is written as one rest. A reading
  says whether each phrase is `tacet`, and a part that has a pitch in one gets 400.

## Scoring a melody

Everyone plays all of a melody until the arranger sends it a scoring, with its latest `revision`:

    {"revision":1, "instruments":{"voice":[{"from":2,"to":3}],
      "flute":[{"from":1,"to":1,"octaves":1},{"from":4,"to":4,"octaves":0}]}}

- Each instrument has **passages**, which are runs of phrases that include both ends. Its own can't
  overlap, but instruments may share phrases. One that's left out is tacet throughout.
- A passage with `octaves`, from -4 to 4, moves by exactly that many at every home note, and any note
  that's then out of range is flagged.
- A passage without moves as a whole, by the fewest octaves that make all of it playable. If no number
  does, each phrase is fitted alone. A phrase of only rests is never moved.
- The reply has the passages in order, and lists the phrases that nobody has as `unplayed`.
- A correction keeps the scoring. One that changes the number of phrases gets 409 `scored`, until the
  arranger removes the scoring. **A scoring follows phrase numbers, so it doesn't notice reordered
  phrases.**
- **Hand out parts again after changing a scoring.** A part doesn't say which scoring it came from, so
  an old printout has the same top lines as a new one.
- A scoring is deleted with its melody. Deleting an instrument that it names gets 409.

## Printing a retake

Add `?cycles=2-3`, or `?cycles=4` for one cycle, to either route that gives out a part. Cycles count
from 1, both ends are included, and a short last cycle counts. After its usual top lines, the part
above is like this with `?cycles=2`:

```text
Retake: cycle 2 of 2
Length: 8 beats

2  [2: moved up 1 octave] D4 E4 F#4 A4 | B4:h | D5:h ||
```

- Cycles and phrases keep their numbers and octaves, and the `?` and `!` notices are just those
  cycles'. `Length` is that of the music that's printed.
- A retake that starts inside a phrase repeats that phrase's mark. A note that's held into it is
  written by name, with its flags and notices.
- Each end that cuts a note has a notice, after any others, at the place where the note starts in the
  retake. Rests and tacet phrases get none.

      * Phrase 1, cycle 2, beat 1: P began 1 beat before the retake.
      * Phrase 1, cycle 2, beat 4: S^ is held 4 beats after the retake.

- It reads back like any other part. The reading lists just the phrases and notes that are printed.
- Any other value, or a range that the melody doesn't have, gets 400 `bad_cycles`, which says how many
  cycles there are.

## Routes

`POST /join` and `POST /login` take `name` and `password`, and return a bearer `token`, which the
other routes need. There are also `POST /logout`, `DELETE /me` and a public `GET /healthz`. An error
has an `error` code and a `message`.

A name that has an `@`, and doesn't start with one, is taken for an email address. It couldn't be
added to a crew, so signing up with it gets 400 `bad_name`.

| Route | Who | What it does |
|-|-|-|
| `POST /sessions` | anyone | Opens a session with `title` and `home`. The caller is its arranger |
| `GET /sessions` | anyone | Lists the caller's sessions. Pass `next` as `?from=` for more |
| `POST /readings` | anyone | Reads a part's text back to sounding pitches and durations |
| Under `/sessions/:session` | | |
| `GET` | crew | Shows the session |
| `DELETE` | arranger | Deletes it, with all that's in it |
| `GET /crew`, `/definitions`, `/melodies` | crew | Lists those |
| `PUT`, `DELETE /crew/:name` | arranger | Sets an account's `role` (`copyist` or `player`) and what it `plays`. Anyone may remove themselves |
| `PUT`, `DELETE /scales/:name`, `/styles/:name`, `/instruments/:name` | arranger | Defines or deletes one |
| `POST /melodies` | copyist | Enters a melody, and lists its notes outside the scale. Western names need `home` too |
| `GET /melodies/:id?style=NAME` | copyist | Returns its `entry` in that style, with a `version`. Add `&scale=NAME` to have it spelled for another scale, which sending it back moves it to |
| `PUT /melodies/:id` | copyist | Corrects it. Send back what `GET` returned, edited. Another melody's `version` gets 409 `stale` |
| `DELETE /melodies/:id?revision=N` | copyist | Deletes it. The list of melodies and a part show its revision, and any but the latest gets 409 `stale` |
| `GET /melodies/:id/scoring` | crew | Shows its scoring, or gets 404 if it has none |
| `PUT`, `DELETE /melodies/:id/scoring` | arranger | Replaces or removes it. A `revision` that isn't the latest gets 409 `stale` |
| `GET /melodies/:id/part` | crew | The caller's own part. Add `?cycles=2-3` for a retake |
| `GET /melodies/:id/parts/:instrument/:style` | copyist | Any part. It takes `cycles` too |
| `GET /fit?from=C4&home=D4` | crew | Reports what going from one home note to another does, and changes nothing. Each is the session's if it's left out. Write # as %23 |
| `PUT /home` | arranger | Changes the `home` note, and returns the same report |

The arranger may do all that a copyist may. For each melody and instrument, a report lists the
phrases that are `newly_unplayable`, `still_unplayable` or `newly_moved`, and each that `fits_again`.
It lists only the phrases that the instrument is given. `GET /fit` gets 400 for an empty value, or a
parameter that it doesn't know, and the reply's `field` names it.

A write that's repeated with its `idempotency-key` gets its first reply, if that was at most 1 MiB
(1,048,576 bytes), or 2,000 bytes while the server's memory was half full. Otherwise it gets 409
`already_done`, and isn't done again. To see such a report, ask `GET /fit?from=` with the old home note.
NOTES.md says what a repeat of signing up, logging in or opening a session gets.

## How sure it is

The proofs are about the code that the routes call. It's only tested that each route gives that code
the right caller, instrument, style, home note and revision, and sends what it returns.

**Proved about entries:**
- An entry is stored as exactly the pitches and durations that its words mean, in order. What words
  mean, and which way a transposition goes, is stated apart from the code, in src/music/heard.stet,
  `word.meaning` and `Key.meant`.
- Its music is refused only if it has no meaning, has an empty phrase or no phrases, or passes a limit.
- A word that has a meaning as it's typed keeps it. Any other is read with each character split into
  its letter and marks, going by the library's Unicode tables.
- The entry that a copyist fetches means the notes that are stored.
- The places that are listed for a copyist are exactly those of the notes outside the scale.

**Proved about parts**, for every melody, scale and style that can be saved:
- A whole part has exactly the phrases that its instrument is given, or all of them if there's no
  scoring. Each other phrase is one rest, so a phrase starts on the same beat in every part.
- A phrase that's given reads back as the stored notes and durations, at the session's home note. All
  of its notes move by the octaves that are marked, and none is added, dropped or corrected.
- A part is in the style that was asked for, with the melody's scale and cycle, and the instrument's
  transposition.
- With no scoring, a phrase moves only if it can't be played where it is. It then moves by the fewest
  octaves that make all of it playable, or stays put if no number does.
- A passage moves by exactly the octaves that the arranger chose. If they chose none, it moves by the
  fewest that make all of it playable, or if no number does, each phrase is fitted alone. A phrase of
  only rests never moves.
- Exactly the notes that are out of range have a `!`, and exactly those outside the scale have a `?`.
  Each has a notice at the end of the part, but what the notice says is only tested.
- In Western names, the written home note has the same letter in every octave, and on a white key
  that's the key's own. The `Home` line is made with the same spelling. That a printed part uses that
  line and that spelling is only tested, as is the `home` of a fetched entry.

**Proved about retakes:**
- A `cycles` value is accepted exactly if it's one number or a range, and the melody has those cycles.
  Without one, the part is whole, and is numbered from 1.
- A retake reads back as just those cycles, under the whole part's cycle and phrase numbers.
- At every moment it has the whole part's phrase mark, pitch and flags. Each note ends where it does
  in the whole part, unless the retake ends first.
- Each end that cuts a note has a notice, which is made from that note's phrase, place and pitch and
  the time that it loses there. The notice's wording and order are only tested. A whole part has none.

**Proved about readings**, even of a part that was changed by hand:
- A note is `outside_scale` exactly if it's outside the scale that was read from the part.
- If the part has a `Range` line like those that are printed, a note is `unplayable` exactly if it's
  outside that range. With no `Range` line, `!` is repeated as it's printed.
- Working out the flags changes no pitch, duration or phrase mark, and gets no part refused.

**Proved about a home note's report:**
- It tries every melody on every instrument, and lists only the phrases that the instrument is given.
- It agrees with the parts at the old and the new home note. A phrase is listed under the first of
  these that's true of it:
  - `still_unplayable`, if it has a `!` in both parts;
  - `newly_unplayable`, if it has a `!` in just the new one;
  - `newly_moved`, if its octave shift has changed and isn't 0;
  - `fits_again`, if its shift has changed, or it had a `!`.
- A phrase that's given and isn't listed can still be played in the octave that it had.

**Proved about the stored data**, for every route and for deleting an account:
- Only the arranger changes a session, its definitions or its crew, though anyone else may leave. The
  arranger is never replaced. Only the arranger and copyists change melodies.
- Each change to a melody makes its next revision. Changing the home note or a definition never
  rewrites a melody.
- Only the arranger changes a scoring, except that deleting a melody always deletes its scoring. A
  scored melody keeps its number of phrases.
- Whatever a melody, a scoring or a player's seat names exists when it's saved: the scale, phrases,
  instruments or style. What's stored belongs to one session, and is deleted with it.
- A session's data is read only for its crew, or by the rules that check a change. The access check
  gives everyone else the same 404, whatever is stored.
- A correction or a scoring is saved only if it names the melody's latest revision. A copyist's
  deletion removes a melody exactly if it names that revision.
- A `version` names just one melody's id. A correction that's sent to any other id is refused and
  changes nothing. The server library is trusted never to give out an id twice.

**Where the proofs stop:** they don't rule out an overflow, or a request that runs out of time or
memory. They trust the server library to sign people in and to store data, and say nothing of data that
was saved in some other way.

**Checked on every call:** the quotas, and that a definition in use isn't deleted, even if only a
scoring uses it. Two things are checked as well as proved: a part is read back before it's sent, and
every change has to pass the first four rules on stored data above.

**Only tested:**
- That a part is made without an overflow, in generated styles, scales and cycles, and for the
  highest, lowest, shortest and longest notes.
- The pitches of the sixteen notes, where single bar lines fall, and how notes other than the home
  note are spelled.
- That Western names are entered at concert pitch, against the copyist's home note.
- What a part's `Session`, `Melody`, `Instrument`, `Range` and `Retake` lines say.
- Which other `Range` lines a reading understands, and that it ignores the rest.
- The phrase, cycle, beat and note that a notice names, and that no part or retake has a notice too
  many. The same goes for the wording of the places that are listed for a copyist.
- That a retake's lines are spelled as the whole part's are, and the reply to a bad `cycles`.
- That a style is refused if its signs would clash once split, and that in other styles, joining a
  word's letters and marks doesn't turn it into another word.
- That a part is refused if it has lost or repeated a line of music, or has a pitch in a tacet phrase.
  Damage that leaves every duration as it was, such as a lost octave mark, can go unnoticed.
- That no reply to an outsider depends on what a session holds, or on whether it exists. That's tried
  on each of today's routes, and on repeats of earlier writes. It says nothing of how long a reply
  takes.
- That a scoring is saved and shown as it was sent, that a good one is accepted, and the status that
  each bad one gets.
- That a name is refused at sign-up exactly if it couldn't be added to a crew.
- That `GET /fit` refuses a query that it can't wholly use, and gives the report that `PUT /home` gave.
- Which role may read what, and that each route works for the roles that may use it.
- That a correction is refused unless its scale and style are as they were fetched, and that a fetched
  entry has its own melody's `version`.
- Simultaneous edits, and surviving crashes and disk faults.
- The largest session that the limits allow, in test/largest.py.
