import server/scenarios
import ./scenes { furnished_session, hire, open_session, sign_up, singer, with_server }

with scenarios

test "the arranger hires and dismisses, and anyone else may only leave" {
  with_server(() => {
    ann = sign_up("ann")
    session = open_session(ann)
    cy = hire(ann, session, "cy", `{"role":"copyist"}`)
    pia = hire(ann, session, "pia", `{"role":"player"}`)
    expect pia.get("{session}/crew").int_at("crew.size") == 3
    expect pia.get("/sessions").text_at("sessions.0.role") == "player"

    expect pia.put("{session}/crew/pia", `{"role":"copyist"}`).status() == 403
    expect cy.delete("{session}/crew/pia").status() == 403 and cy.delete(session).status() == 403
    expect pia.delete("{session}/crew/pia").status() == 204
    expect ann.delete("{session}/crew/cy").status() == 204
    expect pia.get(session).status() == 404 and cy.get(session).status() == 404
    expect ann.put("{session}/crew/nobody", `{"role":"player"}`).text_at("error") == "no_account"
  })
}

test "a session keeps its one arranger" {
  with_server(() => {
    (ann, _) = (sign_up("ann"), sign_up("bo"))
    session = open_session(ann)
    expect ann.put("{session}/crew/bo", `{"role":"arranger"}`).status() == 409
    expect ann.put("{session}/crew/ann", `{"role":"player"}`).status() == 409
    expect ann.delete("{session}/crew/ann").status() == 409
  })
}

test "a player's instrument and style have to exist, and can't be deleted" {
  with_server(() => {
    ann = sign_up("ann")
    session = furnished_session(ann)
    _ = hire(ann, session, "uma", singer)
    for (name, field) in [("voice", "plays.instrument"), ("sargam", "plays.style")] {
      expect ann.put("{session}/crew/uma", singer.replace(name, "x")).text_at("field") == field
    }

    expect ann.delete("{session}/instruments/voice").status() == 409
    expect ann.delete("{session}/styles/sargam").status() == 409
    expect ann.delete("{session}/instruments/clarinet").status() == 204
  })
}
