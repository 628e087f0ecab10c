// The routes for what the arranger defines: scales, styles and instruments.
import error
import json { Json }
import server/http { Request, Response, SignedIn }
import server/verbs { Verbs }
import ./access { Viewer }
import ./forms { InstrumentForm, ScaleForm, StyleForm }
import ./names { Name }
import ./state { database, Rows }

pub fn add_routes(edit router: http.Router<Text>) {
  router.read("GET /sessions/:session/definitions", list)
  router.write("PUT /sessions/:session/scales/:name", put_scale)
  router.write("DELETE /sessions/:session/scales/:name", delete_scale)
  router.write("PUT /sessions/:session/styles/:name", put_style)
  router.write("DELETE /sessions/:session/styles/:name", delete_style)
  router.write("PUT /sessions/:session/instruments/:name", put_instrument)
  router.write("DELETE /sessions/:session/instruments/:name", delete_instrument)
}

data Definitions is Json {
  scales: Map<Text, ScaleForm>,
  styles: Map<Text, StyleForm>,
  instruments: Map<Text, InstrumentForm>,
}

fn list(caller: SignedIn<Text>, request: Request, session: Str) -> Definitions {
  database.read(request, state => {
    viewer = access.viewer_for(state, caller, session, :look)
    Definitions {
      scales: Map.of_pairs(viewer.all(state.scales).map((name, row) => (name, ScaleForm.of(row)))),
      styles: Map.of_pairs(viewer.all(state.styles).map((name, row) => (name, StyleForm.of(row)))),
      instruments: Map.of_pairs(
        viewer.all(state.instruments).map((name, row) => (name, InstrumentForm.of(row)))
      ),
    }
  })
}

fn put_scale(
  caller: SignedIn<Text>,
  request: Request,
  session: Str,
  name: Str,
  form: ScaleForm,
) -> Response {
  database.write(request, caller, (state, tx) => {
    viewer = access.writer_for(state, tx, session, :arrange)
    save(edit state.scales, viewer, name, form.scale())
  })
}

fn delete_scale(caller: SignedIn<Text>, request: Request, session: Str, name: Str) -> Response {
  database.write(request, caller, (state, tx) => {
    viewer = access.writer_for(state, tx, session, :arrange)
    delete(edit state.scales, viewer, name)
  })
}

fn put_style(
  caller: SignedIn<Text>,
  request: Request,
  session: Str,
  name: Str,
  form: StyleForm,
) -> Response {
  database.write(request, caller, (state, tx) => {
    viewer = access.writer_for(state, tx, session, :arrange)
    save(edit state.styles, viewer, name, form.style())
  })
}

fn delete_style(caller: SignedIn<Text>, request: Request, session: Str, name: Str) -> Response {
  database.write(request, caller, (state, tx) => {
    viewer = access.writer_for(state, tx, session, :arrange)
    delete(edit state.styles, viewer, name)
  })
}

fn put_instrument(
  caller: SignedIn<Text>,
  request: Request,
  session: Str,
  name: Str,
  form: InstrumentForm,
) -> Response {
  database.write(request, caller, (state, tx) => {
    viewer = access.writer_for(state, tx, session, :arrange)
    save(edit state.instruments, viewer, name, form.instrument())
  })
}

fn delete_instrument(
  caller: SignedIn<Text>,
  request: Request,
  session: Str,
  name: Str,
) -> Response {
  database.write(request, caller, (state, tx) => {
    viewer = access.writer_for(state, tx, session, :arrange)
    delete(edit state.instruments, viewer, name)
  })
}

fn save<T: Copy + Owned>(edit rows: Rows<T>, viewer: Viewer, name: Str, take row: T) -> Response {
  checked = error.check_field(
    "name",
    Name.of(name),
    "must be 1 to 40 lower-case letters, digits or hyphens",
  )
  rows.put(viewer.key(checked), viewer.own(row))
  http.empty(204)
}

fn delete<T: Copy + Owned>(edit rows: Rows<T>, viewer: Viewer, name: Str) -> Response {
  _ = error.found(viewer.find(rows, name))
  rows.remove(viewer.key(name))
  http.empty(204)
}
