// The routes that try a new home note, and that change to one.
import error
import json { Json }
import url
import server/http { Request, Response, SignedIn }
import server/verbs { Verbs }
import ./access { Viewer }
import ./music/instrument { Instrument }
import ./music/pitch { Pitch, PitchName }
import ./music/refit { Refit }
import ./music/scoring { Scoring }
import ./state { database, Melody, Session, State }

pub fn add_routes(edit router: http.Router<Text>) {
  router.read("GET /sessions/:session/fit", preview)
  router.write("PUT /sessions/:session/home", change)
}

// Only the melodies and instruments that have something to report are listed.
data Report is Json { from: Text, to: Text, melodies: List<MelodyReport> }
data MelodyReport { id: Text, title: Text, instruments: Map<Text, Refit> }

fn report(state: State, viewer: Viewer, from: Pitch, to: Pitch) -> Report {
  // Every stored melody is tried as it's scored, on every instrument, and whatever that finds is
  // listed.
  claim every id, melody in viewer.all(state.melodies) {
    if refit.compare_all(
      melody.phrases,
      viewer.find(state.scorings, id),
      viewer.all(state.instruments),
      from,
      to,
    ) returns found {
      found.is_empty() or is_listed(result.melodies, id, melody, found)
    }
  }

  // Nothing else is listed.
  claim every listed in result.melodies {
    listed.is_true(
      viewer.all(state.melodies),
      viewer.find(state.scorings, listed.id),
      viewer.all(state.instruments),
      from,
      to,
    )
  }

  (stored, defined) = (viewer.all(state.melodies), viewer.all(state.instruments))
  var melodies = List<MelodyReport>()
  for id, melody in stored {
    // Each melody that has been tried is listed, unless it has nothing to report.
    invariant every done, earlier in stored {
      if refit.compare_all(
        earlier.phrases,
        viewer.find(state.scorings, done),
        defined,
        from,
        to,
      ) returns found {
        _rest.has(done) or found.is_empty() or is_listed(melodies, done, earlier, found)
      }
    }

    instruments =
      refit.compare_all(melody.phrases, viewer.find(state.scorings, id), defined, from, to)
    if not instruments.is_empty() {
      melodies.push(MelodyReport { id, title: melody.title, instruments })
    }
  }

  Report { from: pitch.name(from), to: pitch.name(to), melodies }
}

spec fn is_listed(
  reports: [MelodyReport],
  id: Str,
  melody: Melody,
  found: Map<Text, Refit>,
) -> Bool {
  any listed in reports {
    listed.id == id and listed.title == melody.title and identical(listed.instruments, found)
  }
}

spec fn MelodyReport.is_true(
  self,
  melodies: Map<Text, Melody>,
  scored: Scoring?,
  instruments: Map<Text, Instrument>,
  from: Pitch,
  to: Pitch,
) -> Bool {
  melodies.get(@id) is some(melody)
    and identical(@instruments, refit.compare_all(melody.phrases, scored, instruments, from, to))
}

// A slip that was ignored would compare the home note with itself, and look like an all-clear. So
// an empty value is refused, and so is any name but these.
data Trial { from: PitchName?, home: PitchName? }
Trial is http.Query { null_is_none = false }

fn refuse_unknown_names(request: Request) {
  query = request.target().cut('?').1 else return
  if url.parse_query(query).first_where(sent => sent.name is not "from" | "home") is some(unknown) {
    fail error.with_field(error.bad_request("it isn't a parameter of this route"), unknown.name)
  }
}

fn preview(caller: SignedIn<Text>, request: Request, session: Str, trial: Trial) -> Report {
  refuse_unknown_names(request)
  database.read(request, state => {
    viewer = access.viewer_for(state, caller, session, :look)
    current = viewer.session(state).home
    from = trial.from.map(name => pitch.named(name)) else current
    report(state, viewer, from, trial.home.map(name => pitch.named(name)) else current)
  })
}

data NewHome is Json { home: PitchName }

// The report is made in the same change, so it covers a melody that was entered a moment before.
fn change(caller: SignedIn<Text>, request: Request, session: Str, new: NewHome) -> Response {
  access.permit_repeat(caller, session, :arrange)
  database.write(request, caller, (state, tx) => {
    viewer = access.writer_for(state, tx, session, :arrange)
    (current, home) = (viewer.session(state), pitch.named(new.home))
    state.sessions.put(session, viewer.own(Session { ..current, home }))
    http.json_of(200, report(state, viewer, current.home, home))
  })
}
