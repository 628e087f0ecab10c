import server/scenarios
import ./scenes { dots, furnished_session, hire, sargam, sign_up, with_server }

with scenarios

test "the crew sees what the arranger defines, and can't change it" {
  with_server(() => {
    ann = sign_up("ann")
    session = furnished_session(ann)
    cy = hire(ann, session, "cy", `{"role":"copyist"}`)
    defined = cy.get("{session}/definitions")
    expect defined.text_at("scales.mohanam.notes") == "S R2 G3 P D2"
    expect defined.json_at("styles.sargam") == sargam
    expect defined.json_at("instruments.voice")
      == `{"lowest":"G3","highest":"E5","transposition":0}`

    expect cy.put("{session}/scales/mohanam", `{"notes":"S P"}`).status() == 403
    for path in ["scales/mohanam", "styles/sargam", "instruments/voice"] {
      expect [cy, ann, ann].map(who => who.delete("{session}/{path}").status()) == [403, 204, 404]
    }
  })
}

// The access test can't make this route work, since the signs that it makes up overlap.
test "only the arranger defines a style" {
  with_server(() => {
    (ann, stranger) = (sign_up("ann"), sign_up("bo"))
    session = furnished_session(ann)
    cy = hire(ann, session, "cy", `{"role":"copyist"}`)
    statuses = [stranger, cy, ann].map(who => who.put("{session}/styles/new", sargam).status())
    expect statuses == [404, 403, 204]
  })
}

test "a definition that makes no sense is refused, with the reason" {
  with_server(() => {
    ann = sign_up("ann")
    session = furnished_session(ann)
    expect ann.put("{session}/scales/x", `{"notes":"S R2 G1"}`).text_at("field") == "notes"
    expect ann.put("{session}/scales/Big", `{"notes":"S P"}`).text_at("field") == "name"

    upside_down = `{"lowest":"C5","highest":"C4"}`
    expect ann.put("{session}/instruments/x", upside_down).text_at("error") == "bad_range"
    ambiguous = sargam.replace(`"rest":"z"`, `"rest":"R"`)
    expect ann.put("{session}/styles/x", ambiguous).text_at("error") == "names_overlap"
  })
}

test "a style can't have a name that's another name with its octave dot built in" {
  with_server(() => {
    ann = sign_up("ann")
    refusal = ann.put("{furnished_session(ann)}/styles/x", dots.replace(`"R"`, `"\u1e60"`))
    expect refusal.status() == 400 and refusal.text_at("error") == "names_overlap"
  })
}
