// The routes that give out parts.
import error
import server/http { Request, Response, SignedIn }
import server/verbs { Verbs }
import ./access { Viewer }
import ./music/heading
import ./music/part { Part }
import ./music/played { arrange_all }
import ./music/scoring { share_of }
import ./music/sheet { try_read }
import ./names { Name }
import ./state { database, State }

pub fn add_routes(edit router: http.Router<Text>) {
  router.read("GET /sessions/:session/melodies/:melody/part", own_part)
  router.read("GET /sessions/:session/melodies/:melody/parts/:instrument/:style", any_part)
}

fn own_part(caller: SignedIn<Text>, request: Request, session: Str, melody: Str) -> Response {
  http.text(200, database.read(request, state => {
    viewer = access.viewer_for(state, caller, session, :look)
    chair = viewer.seat.plays else fail error.conflict(
      "The arranger hasn't given you an instrument.",
      code: "no_instrument",
    )

    part_text(state, viewer, melody, chair.instrument, chair.style)
  }))
}

// For proofreading, and for printing the part of a player who has no account.
fn any_part(
  caller: SignedIn<Text>,
  request: Request,
  session: Str,
  melody: Str,
  instrument: Str,
  style: Str,
) -> Response {
  http.text(200, database.read(request, state => {
    viewer = access.viewer_for(state, caller, session, :transcribe)
    part_text(state, viewer, melody, instrument, style)
  }))
}

fn part_text(state: State, viewer: Viewer, melody_id: Str, instrument: Str, style: Str) -> Text {
  // The text reads back to the stored melody, at the session's home note, as it's scored for the
  // named instrument. Sounding pitches don't depend on the transposition or the cycle, so those are
  // claimed too.
  claim if succeeds {
    viewer.find(state.melodies, melody_id) is some(stored)
      and viewer.find(state.scales, stored.scale) is some(scale)
      and viewer.find(state.instruments, instrument) is some(played)
      and try_read(result) is some(found)
      and viewer.find(state.styles, style) == some(found.legend.style)
      and found.legend.key.transposition == played.transposition
      and found.legend.key.home == viewer.session(state).home
      and found.legend.key.scale == scale
      and found.legend.cycle == stored.cycle
      and found.phrases == arrange_all(
        stored.phrases,
        share_of(viewer.find(state.scorings, melody_id), instrument),
        viewer.session(state).home,
        scale,
        played,
      )
  }

  (session, melody) = (viewer.session(state), viewer.melody(state, melody_id))
  wanted = Part {
    phrases: melody.phrases,
    cycle: melody.cycle,
    scale: viewer.scale_of(state, melody),
    home: session.home,
    instrument: error.found(viewer.find(state.instruments, instrument)),
    share: share_of(viewer.find(state.scorings, melody_id), instrument),
    style: error.found(viewer.find(state.styles, style)),
  }

  wanted.text([
    heading.line("Session", session.title),
    heading.line("Melody", "{melody.title} (revision {melody.revision})"),
    heading.line("Instrument", error.found(Name.of(instrument))),
  ])
}
