// The route that reads a part back. It uses nothing but the part's own text.
import error
import json { Json }
import server/http { Request, SignedIn }
import server/verbs { Verbs }
import ./forms
import ./music/beats
import ./music/checked_sheet
import ./music/note_reader { Misread }
import ./music/pitch
import ./music/played { PlayedNote }
import ./music/sheet { BadSheet }

pub fn add_routes(edit router: http.Router<Text>) {
  // This has room for the longest part that a melody's limits allow.
  router.with(
    http.Options { max_body: 4_000_000 },
    group => group.read("POST /readings", read_back),
  )
}

data Reading is Json { home: Text, phrases: List<PhraseView> }
data PhraseView { tacet: Bool, octaves_moved: Int, notes: List<NoteView> }

// `sounds` is a pitch, or "rest".
data NoteView { sounds: Text, beats: Text, outside_scale: Bool, unplayable: Bool }

fn read_back(_: SignedIn<Text>, request: Request, body: http.Body) -> Reading {
  request.compute(() => reading_of(body.bytes))
}

fn reading_of(bytes: [u8]) -> Reading {
  text = bytes.utf8() else fail error.bad_request("A part is UTF-8 text.", code: "not_text")
  found = checked_sheet.read(text) catch e {
    fail match e {
      Misread(misread) => forms.misread_error(misread)
      BadSheet(bad) => bad_sheet_error(bad)
    }
  }

  phrases = found.phrases.map(phrase => PhraseView {
    tacet: phrase.mark is :tacet,
    octaves_moved: phrase.mark.octaves(),
    notes: phrase.notes.map(note => view(note)),
  })

  Reading { home: pitch.name(found.legend.key.home), phrases }
}

fn view(note: PlayedNote) -> NoteView {
  NoteView {
    sounds: note.sounding.map(sounding => pitch.name(sounding)) else "rest",
    beats: beats.text(note.length),
    outside_scale: note.is_outside_scale,
    unplayable: note.is_unplayable,
  }
}

fn bad_sheet_error(bad: BadSheet) -> error.Error {
  match bad {
    :legend => error.bad_request("The lines at the top are missing or damaged.", code: "bad_legend")
    :cycle_number(line) =>
      error.bad_request("Line {line} doesn't start the next cycle.", code: "bad_cycle_number")
    :phrase_mark(line) => error.bad_request(
      "Line {line} has a mark that isn't the next phrase's.",
      code: "bad_phrase_mark",
    )
    :pitch_in_tacet(phrase) =>
      error.bad_request("Phrase {phrase} is marked tacet, but has a pitch.", code: "pitch_in_tacet")
    :length =>
      error.bad_request("The music isn't the length that's given at the top.", code: "bad_length")
  }
}
