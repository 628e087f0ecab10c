// The routes that try a new home note, and that change to one.
import json { Json }
import server/http { Request, Response, SignedIn }
import server/verbs { Verbs }
import ./access { Viewer }
import ./music/pitch { Pitch, PitchName }
import ./music/refit { Refit }
import ./state { database, Session, State }

pub fn add_routes(edit router: http.Router<Text>) {
  router.read("GET /sessions/:session/fit", preview)
  router.write("PUT /sessions/:session/home", change)
}

// Only the melodies and instruments that have something to report are listed.
data Report is Json { from: Text, to: Text, melodies: List<MelodyReport> }
data MelodyReport { id: Text, title: Text, instruments: Map<Text, Refit> }

fn report(state: State, viewer: Viewer, from: Pitch, to: Pitch) -> Report {
  defined = viewer.all(state.instruments)
  var melodies = List<MelodyReport>()
  for id, melody in viewer.all(state.melodies) {
    var instruments = Map<Text, Refit>()
    for name, instrument in defined {
      found = refit.compare(melody.phrases, instrument, from, to)
      if found != (Refit {}) { instruments[name] = found }
    }

    if not instruments.is_empty() {
      melodies.push(MelodyReport { id, title: melody.title, instruments })
    }
  }

  Report { from: pitch.name(from), to: pitch.name(to), melodies }
}

data Trial is http.Query { home: PitchName? }

fn preview(caller: SignedIn<Text>, request: Request, session: Str, trial: Trial) -> Report {
  database.read(request, state => {
    viewer = access.viewer_for(state, caller, session, :look)
    from = viewer.session(state).home
    report(state, viewer, from, trial.home.map(name => pitch.named(name)) else from)
  })
}

data NewHome is Json { home: PitchName }

// The report is made in the same change, so it covers a melody that was entered a moment before.
fn change(caller: SignedIn<Text>, request: Request, session: Str, new: NewHome) -> Response {
  database.write(request, caller, (state, tx) => {
    viewer = access.writer_for(state, tx, session, :arrange)
    (current, home) = (viewer.session(state), pitch.named(new.home))
    state.sessions.put(session, viewer.own(Session { ..current, home }))
    http.json_of(200, report(state, viewer, current.home, home))
  })
}
