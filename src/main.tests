// Tests of the server as a whole.
import server/scenarios { anonymous }
import ./scene { hire, owner, with_server }

with scenarios
with Keys, KeyChecks = scene.test_keys()

test "only the owner hands out tokens, and a new token ends the last one" {
  with_server(() => {
    clerk = hire("cleo", "clerk")
    expect anonymous().post("/accounts/2/token", "").status() == 401
    expect clerk.post("/accounts/2/token", "").status() == 403
    expect owner().post("/accounts/2/token", "").status() == 201
    expect clerk.post("/accounts/2/token", "").status() == 401
  })
}
