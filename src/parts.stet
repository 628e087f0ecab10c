// The routes that give out parts.
import error
import server/http { Request, Response, SignedIn }
import server/verbs { Verbs }
import ./access { Viewer }
import ./music/heading
import ./music/part { Part }
import ./music/phrase
import ./music/played { arrange_all }
import ./music/retake { Retake }
import ./music/scoring { share_of }
import ./music/sheet { try_read }
import ./names { Name }
import ./state { database, Melody, State }

pub fn add_routes(edit router: http.Router<Text>) {
  router.read("GET /sessions/:session/melodies/:melody/part", own_part)
  router.read("GET /sessions/:session/melodies/:melody/parts/:instrument/:style", any_part)
}

data Asked { cycles: Text? }
Asked is http.Query { null_is_none = false }

// A value that's repeated, or can't be decoded, gets the same refusal as an empty one. That has to
// wait for the melody, since it says how many cycles there are.
fn cycles_in(query: http.Later<Asked>) -> Text? {
  asked = query.read() catch error.Error { status: 400, .. } { return "" }
  asked.cycles
}

fn own_part(
  caller: SignedIn<Text>,
  request: Request,
  session: Str,
  melody: Str,
  query: http.Later<Asked>,
) -> Response {
  cycles = cycles_in(query)
  http.text(200, database.read(request, state => {
    viewer = access.viewer_for(state, caller, session, :look)
    chair = viewer.seat.plays else fail error.conflict(
      "The arranger hasn't given you an instrument.",
      code: "no_instrument",
    )

    part_text(state, viewer, melody, chair.instrument, chair.style, cycles)
  }))
}

// For proofreading, and for printing the part of a player who has no account.
fn any_part(
  caller: SignedIn<Text>,
  request: Request,
  session: Str,
  melody: Str,
  instrument: Str,
  style: Str,
  query: http.Later<Asked>,
) -> Response {
  cycles = cycles_in(query)
  http.text(200, database.read(request, state => {
    viewer = access.viewer_for(state, caller, session, :transcribe)
    part_text(state, viewer, melody, instrument, style, cycles)
  }))
}

fn part_text(
  state: State,
  viewer: Viewer,
  melody_id: Str,
  instrument: Str,
  style: Str,
  cycles: Text?,
) -> Text {
  // The text reads back to the stored melody, at the session's home note, as it's scored for the
  // named instrument. Sounding pitches don't depend on the transposition or the cycle, so those are
  // claimed too.
  claim if succeeds {
    viewer.find(state.melodies, melody_id) is some(stored)
      and viewer.find(state.scales, stored.scale) is some(scale)
      and viewer.find(state.instruments, instrument) is some(played)
      and try_read(result) is some(found)
      and viewer.find(state.styles, style) == some(found.legend.style)
      and found.instrument == some(played)
      and found.legend.key.transposition == played.transposition
      and found.legend.key.home == viewer.session(state).home
      and found.legend.key.scale == scale
      and found.legend.cycle == stored.cycle
      and (found.start, found.phrases) == part.printed(
        arrange_all(
          stored.phrases,
          share_of(viewer.find(state.scorings, melody_id), instrument),
          viewer.session(state).home,
          scale,
          played,
        ),
        retake_of(cycles, stored),
        stored.cycle,
      )
  }

  (session, melody) = (viewer.session(state), viewer.melody(state, melody_id))
  wanted = Part {
    phrases: melody.phrases,
    cycle: melody.cycle,
    scale: viewer.scale_of(state, melody),
    home: session.home,
    instrument: error.found(viewer.find(state.instruments, instrument)),
    share: share_of(viewer.find(state.scorings, melody_id), instrument),
    style: error.found(viewer.find(state.styles, style)),
    retake: retake_of(cycles, melody),
  }

  wanted.text([
    heading.line("Session", session.title),
    heading.line("Melody", "{melody.title} (revision {melody.revision})"),
    heading.line("Instrument", error.found(Name.of(instrument))),
  ])
}

fn retake_of(cycles: Text?, melody: Melody) -> Retake? {
  spec length = phrase.ticks_in(melody.phrases)
  claim if cycles is none { succeeds and result is none }

  // The cycles are the ones that were asked for, and they're accepted exactly if the melody has
  // them.
  claim if succeeds and cycles is some(text) {
    result is some(found)
      and found.is_asked_by(text)
      and found.is_of(length, melody.cycle)
      and found.starts_within(length, melody.cycle)
  }

  claim every wanted: Retake {
    if cycles is some(text) and wanted.is_asked_by(text) and wanted.is_of(length, melody.cycle) {
      succeeds
    }
  }

  text = cycles else return none
  total =
    melody.cycle.count_in(melody.phrases.sum(entered => entered.notes.sum(note => note.length)))
  if retake.parse(text, total) is some(found) { return found }

  noun: Literal = if total == 1 { "cycle" } else { "cycles" }
  fail error.bad_request(
    "The melody has {total} {noun}. Ask for one by its number, or for a run as first-last.",
    code: "bad_cycles",
  )
}
