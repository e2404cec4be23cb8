// Tests of the server as a whole.
import server/scenarios { anonymous }
import ./scene { body, hire, owner, with_server }

with scenarios
with Keys, KeyChecks = scene.test_keys()

test "only the owner hands out tokens, and a new token ends the last one" {
  with_server(() => {
    clerk = hire("cleo", "clerk")
    expect anonymous().post("/accounts/2/token", "").status() == 401
    expect clerk.post("/accounts/2/token", "").status() == 403
    expect owner().post("/accounts/2/token", "").status() == 201
    expect clerk.post("/accounts/2/token", "").status() == 401
  })
}

test "someone who has left can't sign in, but is still listed" {
  with_server(() => {
    hand = hire("hal", "hand")
    expect hand.get("/heaps").status() == 200
    expect owner().delete("/accounts/2/token").status() == 204
    expect hand.get("/heaps").status() == 401
    expect owner().get("/accounts").json_at("items.1") == body("'id':2,'name':'hal','role':'hand'")
  })
}

test "someone who knew ADMIN_TOKEN can't go on as the admin once it's changed" {
  with_server(() => {
    spare = owner().post("/accounts/1/token", "")
    Keys.put("ADMIN_TOKEN", "a token that the leaver never saw".bytes)
    scenarios.start([])
    expect owner().get("/rates").status() == 401
    if spare.status() == 201 {
      expect scene.with_token("leaver", spare.text_at("token")).get("/accounts").status() == 401
    }
  })
}

test "ending the admin's token isn't reported as done while it still works" {
  with_server(() => {
    expect owner().delete("/accounts/1/token").status() == 409
    expect owner().get("/accounts").status() == 200
  })
}

// Each route, and the roles that may call it besides the owner's.
const routes: List<(Str, Str)> = [
  ("GET /grades", "hand clerk"),
  ("GET /kinds", "hand clerk"),
  ("GET /kinds/1/yield", "hand clerk"),
  ("GET /heaps", "hand clerk"),
  ("GET /heaps/1", "hand clerk"),
  ("GET /jobs", "hand clerk"),
  ("GET /jobs/1", "hand clerk"),
  ("GET /stock", "hand clerk"),
  ("POST /jobs", "hand"),
  ("POST /heaps", "clerk"),
  ("GET /purchases", "clerk"),
  ("POST /purchases", "clerk"),
  ("GET /ceilings", "clerk"),
  ("GET /sales", "clerk"),
  ("GET /deliveries", "clerk"),
  ("POST /deliveries", "clerk"),
  ("GET /accounts", ""),
  ("POST /accounts", ""),
  ("POST /accounts/1/token", ""),
  ("DELETE /accounts/1/token", ""),
  ("POST /grades", ""),
  ("PATCH /grades/1", ""),
  ("POST /kinds", ""),
  ("PATCH /kinds/1", ""),
  ("GET /rates", ""),
  ("PUT /rates", ""),
  ("GET /advice", ""),
  ("GET /warnings", ""),
  ("POST /sales", ""),
  ("POST /sales/1/cancel", ""),
  ("GET /adjustments", ""),
  ("POST /adjustments", ""),
  ("POST /purchases/1/void", ""),
  ("POST /jobs/1/void", ""),
  ("POST /deliveries/1/void", ""),
]

test "each route lets in just the roles that it should" {
  with_server(() => {
    workers = [("hand", hire("hal", "hand")), ("clerk", hire("cleo", "clerk"))]
    for (route, allowed) in routes {
      (method, rest) = route.cut(' ')
      path = rest else panic("a route has a path")
      expect anonymous().call(method, path, "").status() == 401
      expect owner().call(method, path, "").status() is not (401 | 403 | 405)
      for (role, worker) in workers {
        expect (worker.call(method, path, "").status() != 403) == allowed.contains(role)
      }
    }
  })
}
