// Handing out tokens, and ending them. tokens.tests has the writes that are under way at the time.
import keys
import server/scenarios { TestClient, anonymous }
import ./scene { body, hire, owner, with_server }

with scenarios
with Keys, KeyChecks = scene.test_keys()

test "only the owner hands out tokens, and a new token ends the last one" {
  with_server(() => {
    clerk = hire("cleo", "clerk")
    expect anonymous().post("/accounts/2/token", "").status() == 401
    expect clerk.post("/accounts/2/token", "").status() == 403
    expect owner().post("/accounts/2/token", "").status() == 201
    expect clerk.post("/accounts/2/token", "").status() == 401
  })
}

test "someone who has left can't sign in, but is still listed" {
  with_server(() => {
    hand = hire("hal", "hand")
    expect hand.get("/heaps").status() == 200
    expect owner().delete("/accounts/2/token").status() == 204
    expect hand.get("/heaps").status() == 401
    expect owner().get("/accounts").json_at("items.1") == body("'id':2,'name':'hal','role':'hand'")
  })
}

test "the admin's token is only replaced or ended by changing ADMIN_TOKEN" {
  with_server(() => {
    for method in ["POST", "DELETE"] {
      refused = owner().call(method, "/accounts/1/token", "")
      expect refused.status() == 409 and refused.text_at("code") == "token_is_setting"
    }

    expect owner().get("/accounts").status() == 200
    Keys.put("ADMIN_TOKEN", "a token that the leaver never saw".bytes)
    scenarios.start([])
    expect owner().get("/accounts").status() == 401
  })
}

type AccountId = Int where 1 <= it <= 3
type TokenStep = renew(AccountId) | end(AccountId) | change_setting
type TokenSteps = List<TokenStep> where it.size <= 8

test "an account signs in by its latest token alone, and by none once that's ended" (
  steps: TokenSteps,
) {
  set_time_limit(5m)
  with_server(() => {
    for role in ["owner", "hand"] {
      _ = scene.created(owner().post("/accounts", body("'name':'{role}','role':'{role}'")))
    }

    var admin = owner(), issued: List<(Int, TestClient)> = [(1, owner())]
    var latest = Map.of_pairs([(1, 0)])  // Where each account's live token is in `issued`.
    for step in steps {
      match step {
        :renew(id) => {
          reply = admin.post("/accounts/{id}/token", "")
          expect reply.status() == 201 or id == 1
          if reply.status() == 201 {
            latest[id] = issued.size
            issued.push((id, scene.with_token("holder", reply.text_at("token"))))
          }
        }
        :end(id) => {
          status = admin.delete("/accounts/{id}/token").status()
          expect status == 204 or id == 1
          if status == 204 { _ = latest.swap_remove(id) }
        }
        :change_setting => {
          token = "the admin's token number {issued.size}"
          Keys.put("ADMIN_TOKEN", token.bytes)
          scenarios.start([])
          admin = scene.with_token("admin", token)
          latest[1] = issued.size
          issued.push((1, admin))
        }
      }

      for at, (id, holder) in issued {
        expect holder.get("/heaps").status() == if latest.get(id) == at { 200 } else { 401 }
      }
    }
  })
}
