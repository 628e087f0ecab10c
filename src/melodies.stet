// The routes by which copyists enter melodies.
import codec
import error
import json { Json }
import sha256
import unicode
import server/http { Created, Reply, Request, Response, SignedIn }
import server/verbs { Verbs }
import ./access { Viewer }
import ./forms { ScaleForm, StyleForm }
import ./music/cycle { CycleText }
import ./music/entry { Entry }
import ./music/outside
import ./music/pitch { PitchName }
import ./music/scale { Scale }
import ./music/style { Style }
import ./names { Name, Title }
import ./state { database, Melody, State }

pub fn add_routes(edit router: http.Router<Text>) {
  router.read("GET /sessions/:session/melodies", list)
  router.read("GET /sessions/:session/melodies/:melody", show)
  router.write("DELETE /sessions/:session/melodies/:melody", delete)

  // This has room for the longest entry that `show` can write.
  router.with(http.Options { max_body: 4_000_000 }, group => {
    group.write("POST /sessions/:session/melodies", create)
    group.write("PUT /sessions/:session/melodies/:melody", correct)
  })
}

// `home` is the home note that Western names were written for. Syllables don't need it.
data EntryForm is Json {
  title: Title,
  scale: Name,
  style: Name,
  cycle: CycleText,
  home: PitchName?,
  phrases: List<Text>,
}

data Flag { phrase: Int, place: Text }

data MelodyView is Json {
  id: Text,
  title: Text,
  scale: Text,
  cycle: Text,
  revision: Int,
  outside_scale: List<Flag>,
}

fn view(id: Str, melody: Melody, its_scale: Scale) -> MelodyView {
  outside_scale = outside.places(melody.phrases, its_scale)
    .map(found => Flag { phrase: found.phrase + 1, place: melody.cycle.place(found.at) })

  Melody { title, scale, revision, .. } = melody
  MelodyView { id, title, scale, cycle: melody.cycle.text(), revision, outside_scale }
}

fn create(caller: SignedIn<Text>, request: Request, session: Str, form: EntryForm) -> Response {
  access.permit_repeat(caller, session, :transcribe)
  database.write(request, caller, (state, tx) => {
    viewer = access.writer_for(state, tx, session, :transcribe)
    id = tx.new_id()
    if state.melodies.has(viewer.key(id)) { panic("a new id isn't in use") }
    Created(save(edit state, viewer, id, form, revision: 1)).respond()
  })
}

// A copyist fetches this, edits the entry, and sends it back.
data Correction is Json { version: Text, entry: EntryForm }

// Naming a scale is how a copyist moves a melody to it, with its pitches as they are.
data Wanted is http.Query { style: Name, scale: Name? }

fn show(
  caller: SignedIn<Text>,
  request: Request,
  session: Str,
  melody: Str,
  wanted: Wanted,
) -> Correction {
  database.read(request, state => {
    viewer = access.viewer_for(state, caller, session, :transcribe)
    found = viewer.melody(state, melody)
    scale_name = wanted.scale else found.scale
    entry = Entry {
      style: viewer.defined(state.styles, wanted.style, field: "style"),
      scale: viewer.defined(state.scales, scale_name, field: "scale"),
      home: viewer.session(state).home,
      cycle: found.cycle,
    }

    form = EntryForm {
      title: found.title,
      scale: scale_name,
      style: wanted.style,
      cycle: found.cycle.text(),
      home: entry.home_name(),
      phrases: entry.write(found.phrases),
    }

    Correction { version: version_of(melody, found, entry.scale, entry.style), entry: form }
  })
}

// This covers the scale and the style that the text is in. If it were read in any others than it
// was written in, then sending it back would change notes that the copyist never touched.
fn version_of(id: Str, melody: Melody, its_scale: Scale, style: Style) -> Text {
  claim every other: Text { is_version_for(result, other) == (other == id) }

  meanings = json.encode(ScaleForm.of(its_scale)) + json.encode(StyleForm.of(style))
  "{melody.revision}-{codec.hex(sha256.sha256(meanings)[..8])}:{id}"
}

// No two melodies have the same id, even in different sessions.
fn is_version_for(version: Str, id: Str) -> Bool { version.cut(':').1 == some(id) }

fn correct(
  caller: SignedIn<Text>,
  request: Request,
  session: Str,
  melody: Str,
  sent: Correction,
) -> Response {
  access.permit_repeat(caller, session, :transcribe)
  database.write(request, caller, (state, tx) => {
    viewer = access.writer_for(state, tx, session, :transcribe)
    http.json_of(200, save_correction(edit state, viewer, melody, sent))
  })
}

fn save_correction(edit state: State, viewer: Viewer, id: Str, sent: Correction) -> MelodyView {
  // Nobody overwrites a revision but by sending back that revision's number.
  claim if succeeds {
    viewer.find((old state).melodies, id) is some(earlier)
      and sent.version.starts_with("{earlier.revision}-")
  }

  // Another melody's version changes nothing.
  claim if not is_version_for(sent.version, id) { fails and identical(state, old state) }
  claim state.melodies.differs_only_at((old state).melodies, viewer.key(id))

  // This comes first, since another session's melody may name a style that this one lacks.
  found = viewer.melody(state, id)
  if not is_version_for(sent.version, id) {
    fail error.conflict("That version isn't one of this melody's. Fetch it again.", code: "stale")
  }

  style = viewer.defined(state.styles, sent.entry.style, field: "style")
  scale = viewer.defined(state.scales, sent.entry.scale, field: "scale")
  if sent.version != version_of(id, found, scale, style) {
    fail error.conflict(
      "The melody, scale or style has changed. Fetch it again, in the scale and style that you want.",
      code: "stale",
    )
  }

  if state.scorings.has(viewer.key(id)) and sent.entry.phrases.size != found.phrases.size {
    fail error.conflict(
      "To change the number of phrases, the arranger must remove the scoring first.",
      code: "scored",
    )
  }

  save(edit state, viewer, id, sent.entry, revision: found.revision + 1)
}

fn save(edit state: State, viewer: Viewer, id: Str, form: EntryForm, revision: Int) -> MelodyView {
  // What's stored is what the copyist's text was read as, in the scale and the cycle that they
  // named.
  claim if succeeds {
    viewer.find(state.melodies, id) is some(stored)
      and stored.phrases == entry_for(old state, viewer, form).read(form.phrases)
      and stored.scale == form.scale
      and stored.cycle == cycle.of(form.cycle)
  }

  claim if succeeds {
    viewer.find(state.melodies, id) is some(stored)
      and stored.revision == revision
      and stored.phrases.size == form.phrases.size
      and state.scales.has(viewer.key(stored.scale))
  }

  claim state.melodies.differs_only_at((old state).melodies, viewer.key(id))

  entry = entry_for(state, viewer, form)
  phrases = entry.read(form.phrases) catch misread { fail forms.misread_error(misread) }

  if is_title_taken(viewer.all(state.melodies), form.title, id) {
    fail error.conflict("A melody with that title has already been entered.", code: "title_taken")
  }

  melody = Melody { title: form.title, scale: form.scale, cycle: entry.cycle, phrases, revision }
  state.melodies.put(viewer.key(id), viewer.own(melody))
  view(id, melody, entry.scale)
}

fn is_title_taken(melodies: Map<Text, Melody>, title: Str, own_id: Str) -> Bool {
  title_key = unicode.name_key(title)
  melodies.any((id, other) => id != own_id and unicode.name_key(other.title) == title_key)
}

fn entry_for(state: State, viewer: Viewer, form: EntryForm) -> Entry {
  // The text is read in the scale and the style that the copyist named.
  claim if succeeds {
    viewer.find(state.scales, form.scale) == some(result.scale)
      and viewer.find(state.styles, form.style) == some(result.style)
  }

  scale = viewer.defined(state.scales, form.scale, field: "scale")
  style = viewer.defined(state.styles, form.style, field: "style")

  // The session's home note may have changed while the copyist was typing, so it isn't assumed.
  home = match style.kind {
    :western => pitch.named(error.check_field("home", form.home, "is needed with Western names"))
    :syllables => viewer.session(state).home
  }

  Entry { style, scale, home, cycle: cycle.of(form.cycle) }
}

data Listed { id: Text, title: Text, revision: Int, notes_outside_scale: Int }
data Melodies is Json { melodies: List<Listed> }

fn list(caller: SignedIn<Text>, request: Request, session: Str) -> Melodies {
  database.read(request, state => {
    viewer = access.viewer_for(state, caller, session, :look)
    melodies = viewer.all(state.melodies).map((id, melody) => {
      scale = viewer.scale_of(state, melody)
      flagged = melody.phrases.sum(phrase => phrase.notes.count(note => note.is_outside(scale)))
      Listed { id, title: melody.title, revision: melody.revision, notes_outside_scale: flagged }
    })

    Melodies { melodies }
  })
}

data Seen is http.Query { revision: Int }

fn delete(
  caller: SignedIn<Text>,
  request: Request,
  session: Str,
  melody: Str,
  seen: Seen,
) -> Response {
  database.write(request, caller, (state, tx) => {
    viewer = access.writer_for(state, tx, session, :transcribe)
    remove(edit state, viewer, melody, seen.revision)
    http.empty(204)
  })
}

fn remove(edit state: State, viewer: Viewer, id: Str, revision: Int) {
  // A melody is deleted exactly if its latest revision is named, and a refusal changes nothing.
  claim succeeds == (viewer.find((old state).melodies, id)?.revision == some(revision))
  claim if succeeds { not state.melodies.has(viewer.key(id)) } else { identical(state, old state) }
  claim state.melodies.differs_only_at((old state).melodies, viewer.key(id))

  // Its scoring goes with it, and no other does.
  claim if succeeds { not state.scorings.has(viewer.key(id)) }
  claim state.scorings.differs_only_at((old state).scorings, viewer.key(id))

  if viewer.melody(state, id).revision != revision {
    fail error.conflict("That isn't the melody's latest revision. Fetch it again.", code: "stale")
  }

  state.melodies.remove(viewer.key(id))
  state.scorings.remove(viewer.key(id))
}
