import server/scenarios
import ./scenes { dots, furnished_session, hire, sargam, sign_up, with_server }

with scenarios

test "the crew sees what the arranger defines, and can't change it" {
  with_server(() => {
    ann = sign_up("ann")
    session = furnished_session(ann)
    cy = hire(ann, session, "cy", `{"role":"copyist"}`)
    defined = cy.get("{session}/definitions")
    expect defined.text_at("scales.mohanam.notes") == "S R2 G3 P D2"
    expect defined.json_at("styles.sargam") == sargam
    expect defined.json_at("instruments.voice")
      == `{"lowest":"G3","highest":"E5","transposition":0}`

    expect cy.put("{session}/scales/mohanam", `{"notes":"S P"}`).status() == 403
    for path in ["scales/mohanam", "styles/sargam", "instruments/voice"] {
      expect [cy, ann, ann].map(who => who.delete("{session}/{path}").status()) == [403, 204, 404]
    }
  })
}

// The access test can't make this route work, since the signs that it makes up overlap.
test "only the arranger defines a style" {
  with_server(() => {
    (ann, stranger) = (sign_up("ann"), sign_up("bo"))
    session = furnished_session(ann)
    cy = hire(ann, session, "cy", `{"role":"copyist"}`)
    statuses = [stranger, cy, ann].map(who => who.put("{session}/styles/new", sargam).status())
    expect statuses == [404, 403, 204]
  })
}

test "a definition that makes no sense is refused, with the reason" {
  with_server(() => {
    ann = sign_up("ann")
    session = furnished_session(ann)
    expect ann.put("{session}/scales/x", `{"notes":"S R2 G1"}`).text_at("field") == "notes"
    expect ann.put("{session}/scales/Big", `{"notes":"S P"}`).text_at("field") == "name"

    upside_down = `{"lowest":"C5","highest":"C4"}`
    expect ann.put("{session}/instruments/x", upside_down).text_at("error") == "bad_range"
    ambiguous = sargam.replace(`"rest":"z"`, `"rest":"R"`)
    expect ann.put("{session}/styles/x", ambiguous).text_at("error") == "names_overlap"
  })
}

test "a style can't have a name that's another name with its octave dot built in" {
  with_server(() => {
    ann = sign_up("ann")
    refusal = ann.put("{furnished_session(ann)}/styles/x", dots.replace(`"R"`, `"\u1e60"`))
    expect refusal.status() == 400 and refusal.text_at("error") == "names_overlap"
  })
}

test "a style is refused for a flaw that it has as it's typed, before one that it has once split" {
  with_server(() => {
    ann = sign_up("ann")
    path = "{furnished_session(ann)}/styles/x"
    dotted_rest = sargam.replace(`"rest":"z"`, `"rest":"\u1e60"`)
    once_split = ann.put(path, dotted_rest)
    expect once_split.status() == 400 and once_split.text_at("error") == "names_overlap"
    expect once_split.text_at("message")
      .starts_with("This style can't be used once its letters and marks are split:")

    as_typed = ann.put(path, dotted_rest.replace(`"flat":"b"`, `"flat":"#"`))
    expect as_typed.status() == 400 and as_typed.text_at("error") == "marks_overlap"
    expect as_typed.text_at("message").starts_with("This style can't be used:")
  })
}
