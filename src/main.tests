// Tests of all the routes together. They run the real server on a simulated network, disk and
// clock.
import server/access_test { Customer }
import server/request_search
import server/scenarios
import ./scenes { enter, furnished_session, hire, ok, sargam, sign_up, singer, violin, with_server }

const duet = `{"revision":1,"instruments":{"voice":[{"from":1,"to":1},{"from":2,"to":2}],`
  + `"clarinet":[{"from":2,"to":2,"octaves":1}]}}`

// The tests find each route by themselves, starting from this.
fn set_up_customer(name: Str) -> Customer {
  arranger = sign_up(name)
  session = furnished_session(arranger)
  _ = ok(arranger.put("{session}/scales/{name}-raga", `{"notes":"S R1 G3 P"}`))
  _ = ok(arranger.put("{session}/styles/{name}-style", sargam))
  _ = ok(arranger.put("{session}/instruments/{name}-violin", violin))
  copyist = hire(arranger, session, "{name}-copyist", `{"role":"copyist"}`)
  player = hire(arranger, session, "{name}-player", singer)
  spare = hire(arranger, session, "{name}-spare", `{"role":"copyist"}`)
  melody = enter(copyist, session, "{name}'s theme", ["S R G P", "P. M S^^"])
  _ = ok(arranger.put("{melody}/scoring", duet))
  _ = ok(copyist.put(melody, ok(copyist.get("{melody}?style=sargam")).body))
  _ = ok(player.post("/readings", ok(player.get("{melody}/part")).body, :text))
  _ = ok(player.get("{melody}/part?cycles=1"))
  _ = ok(copyist.get("{melody}/parts/clarinet/letters"))
  _ = ok(copyist.get("{melody}/parts/clarinet/letters?cycles=1"))
  _ = ok(arranger.put("{session}/home", `{"home":"D4"}`))
  Customer {
    people: [arranger, copyist, player],
    leavers: [(spare, arranger.new_request("DELETE", "{session}/crew/{name}-spare", ""))],
  }
}

test "each route keeps sessions apart" with scenarios {
  set_time_limit(5m)

  // Musicians work for many arrangers, so any arranger may hire any account by its name.
  access_test.run(with_server, set_up_customer, [
    :shared_input("PUT /sessions/:session/crew/:name*", "name"),
  ])
}

test "no sequence of requests breaks a rule" (seed: request_search.Seed) with scenarios {
  set_time_limit(5m)
  request_search.run(with_server, seed, set_up_customer)
}
