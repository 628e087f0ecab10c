// The routes by which the arranger gives out a melody's phrases.
import error
import json { Json }
import server/http { Request, Response, SignedIn }
import server/verbs { Verbs }
import ./access { Viewer }
import ./music/scoring { Scoring }
import ./music/share { Octaves, Passage, Passages }
import ./state { database, Melody, State }

pub fn add_routes(edit router: http.Router<Text>) {
  router.read("GET /sessions/:session/melodies/:melody/scoring", show)
  router.write("DELETE /sessions/:session/melodies/:melody/scoring", delete)

  // This has room for the largest scoring, even if its JSON is indented.
  router.with(
    http.Options { max_body: 1_000_000 },
    group => group.write("PUT /sessions/:session/melodies/:melody/scoring", put),
  )
}

const max_passages = 1_000

data PassageForm { from: Int, to: Int, octaves: Octaves? }

// `unplayed` is ignored in a request, so that what was fetched can be edited and sent back.
data ScoringForm is Json {
  revision: Int,
  instruments: Map<Text, List<PassageForm>>,
  unplayed: List<Int> = [],
}

fn view(scored: Scoring, melody: Melody) -> ScoringForm {
  instruments = Map.of_pairs(scored.instruments.map((name, passages) => {
    (name, passages.map(it => PassageForm { from: it.from, to: it.to, octaves: it.octaves }))
  }))

  ScoringForm {
    revision: melody.revision,
    instruments,
    unplayed: scored.unplayed(melody.phrases.size),
  }
}

fn show(caller: SignedIn<Text>, request: Request, session: Str, melody: Str) -> ScoringForm {
  database.read(request, state => {
    viewer = access.viewer_for(state, caller, session, :look)
    view(error.found(viewer.find(state.scorings, melody)), viewer.melody(state, melody))
  })
}

fn put(
  caller: SignedIn<Text>,
  request: Request,
  session: Str,
  melody: Str,
  form: ScoringForm,
) -> Response {
  access.permit_repeat(caller, session, :arrange)
  database.write(request, caller, (state, tx) => {
    viewer = access.writer_for(state, tx, session, :arrange)
    found = viewer.melody(state, melody)
    scored = scoring_for(state, viewer, found, form)
    state.scorings.put(viewer.key(melody), viewer.own(scored))
    http.json_of(200, view(scored, found))
  })
}

fn scoring_for(state: State, viewer: Viewer, melody: Melody, form: ScoringForm) -> Scoring {
  claim if succeeds {
    form.revision == melody.revision and result.fits(melody.phrases.size)
  }

  claim if succeeds {
    every name, _ in result.instruments { state.instruments.has(viewer.key(name)) }
  }

  if form.revision != melody.revision {
    fail error.conflict("That isn't the melody's latest revision. Fetch it again.", code: "stale")
  }

  error.check(
    not form.instruments.is_empty(),
    "A scoring needs an instrument.",
    code: "no_instruments",
  )
  error.check(
    form.instruments.map((_, sent) => sent.size).sum() <= max_passages,
    "A scoring has at most 1,000 passages.",
    code: "too_many_passages",
  )

  var instruments = Map<Text, Passages>()
  for name, sent in form.instruments {
    _ = viewer.defined(state.instruments, name, field: "instruments")
    instruments[name] = passages_of(sent, melody.phrases.size)
  }

  Scoring { instruments }
}

fn passages_of(sent: [PassageForm], phrase_count: Size) -> Passages {
  claim if succeeds {
    every passage in result { passage.to <= phrase_count }
  }

  error.check(not sent.is_empty(), "An instrument needs a passage.", code: "no_passages")
  error.check(
    sent.all(form => 1 <= form.from <= form.to <= phrase_count),
    "A passage has to run forwards, within phrases 1 to {phrase_count}.",
    code: "bad_passage",
  )

  passages = sent.map(form => Passage { from: form.from, to: form.to, octaves: form.octaves })
  Passages.of(passages.sorted_by(passage => passage.from))
    else fail error.bad_request("One instrument's passages overlap.", code: "passages_overlap")
}

fn delete(caller: SignedIn<Text>, request: Request, session: Str, melody: Str) -> Response {
  database.write(request, caller, (state, tx) => {
    viewer = access.writer_for(state, tx, session, :arrange)
    _ = error.found(viewer.find(state.scorings, melody))
    state.scorings.remove(viewer.key(melody))
    http.empty(204)
  })
}
