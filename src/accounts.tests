// Tests of writes that are under way when their token is ended or replaced.
import keys
import server/scenarios { Reply, TestClient }
import server/test_db
import ./crew_yard
import ./scene { body, hire, owner, with_server }

with scenarios
with Keys, KeyChecks = scene.test_keys()

// Sends all of a request but its last byte. Each client can hold one at a time.
fn hold(client: TestClient, route: Str, fields: Str = "") {
  headers = client.headers.map(((name, value)) => "{name}: {value}\r\n").join("")
  sent = body(fields)
  head = "{route} HTTP/1.1\r\nhost: localhost\r\ncontent-type: application/json\r\n{headers}"
  start = "{head}content-length: {sent.size}\r\n\r\n{sent.trim_suffix("}")}"
  expect scenarios.write(client.name, start, 100ms).all(reply => reply.end is :gave_up)
}

fn release(client: TestClient) -> Reply {
  reply = copy scenarios.write(client.name, "}", 1s)[0]
  scenarios.close(client.name)
  reply
}

test "a renewal that was begun before its token was ended gets no token" {
  with_server(() => {
    partner = crew_yard.open_yard().partner
    hold(partner, "POST /accounts/2/token")
    expect owner().delete("/accounts/2/token").status() == 204
    expect release(partner).status() == 401
    expect test_db.rows("select id from account where id = 2 and token_hash is not null").is_empty()
  })
}

test "a renewal that was begun before its token was replaced leaves the new one working" {
  with_server(() => {
    partner = crew_yard.open_yard().partner
    hold(partner, "POST /accounts/2/token")
    renewed = scene.with_token("pam", owner().post("/accounts/2/token", "").text_at("token"))
    expect release(partner).status() == 401
    expect renewed.get("/rates").status() == 200
  })
}

test "an owner whose token has been ended can't finish renewing another owner's" {
  with_server(() => {
    partner = crew_yard.open_yard().partner
    third = hire("tom", "owner")
    hold(partner, "POST /accounts/5/token")
    expect owner().delete("/accounts/2/token").status() == 204
    expect release(partner).status() == 401
    expect third.get("/rates").status() == 200
  })
}
