// Tests of writes that are under way when their token is ended or replaced.
import keys
import server/scenarios { Reply, TestClient }
import server/test_db
import ./scene { body, hire, new_job, new_token, owner }
import ./yard { motor_bay, with_yard }

with scenarios
with Keys, KeyChecks = scene.test_keys()

// Sends all of a request but its last byte. Each client can have one begun at a time.
fn begin(client: TestClient, route: Str, fields: Str = "") {
  headers = client.headers.map(((name, value)) => "{name}: {value}\r\n").join("")
  sent = body(fields)
  head = "{route} HTTP/1.1\r\nhost: localhost\r\ncontent-type: application/json\r\n{headers}"
  start = "{head}content-length: {sent.size}\r\n\r\n{sent.trim_suffix("}")}"
  expect scenarios.write(client.name, start, 100ms).all(reply => reply.end is :gave_up)
}

fn finish(client: TestClient) -> Reply {
  reply = copy scenarios.write(client.name, "}", 1s)[0]
  scenarios.close(client.name)
  reply
}

test "a renewal that was begun before its token was ended gets no token" {
  with_yard(() => {
    partner = scene.hire_crew().partner
    begin(partner, "POST /accounts/2/token")
    expect owner().delete("/accounts/2/token").status() == 204
    expect finish(partner).status() == 401
    expect test_db.rows("select id from account where id = 2 and token_hash is not null").is_empty()
  })
}

test "a renewal that was begun before its token was replaced leaves the new one working" {
  with_yard(() => {
    partner = scene.hire_crew().partner
    begin(partner, "POST /accounts/2/token")
    renewed = new_token("pam", 2)
    expect finish(partner).status() == 401
    expect renewed.get("/rates").status() == 200
  })
}

test "an owner whose token has been ended can't finish renewing another owner's" {
  with_yard(() => {
    partner = scene.hire_crew().partner
    third = hire("tom", "owner")
    begin(partner, "POST /accounts/5/token")
    expect owner().delete("/accounts/2/token").status() == 204
    expect finish(partner).status() == 401
    expect third.get("/rates").status() == 200
  })
}

// One request for each route that writes, and the least role that it needs. Each works in turn.
fn writes() -> List<(Text, Text, Text)> {
  job = new_job(motor_bay, "10", waste: "10")
  [
    ("owner", "PUT /rates", "'labor_per_hour':1,'disposal_per_kg':0,'margin_percent':0"),
    ("owner", "POST /accounts", "'name':'tom','role':'owner'"),
    ("owner", "POST /accounts/5/token", ""),
    ("owner", "DELETE /accounts/5/token", ""),
    ("owner", "POST /grades", "'name':'Brass','metal':'other','price_per_kg':1"),
    ("owner", "PATCH /grades/1", "'price_per_kg':9"),
    ("owner", "POST /kinds", "'name':'Cable'"),
    ("owner", "PATCH /kinds/1", "'unsorted_price_per_kg':1"),
    ("clerk", "POST /heaps", "'name':'Bay 2','kind_id':1"),
    ("owner", "PATCH /heaps/1", "'name':'Bay 0'"),
    ("clerk", "POST /purchases", "'heap_id':1,'seller':'Sam','kg':10,'price_per_kg':1"),
    ("owner", "POST /purchases/2/void", ""),
    ("hand", "POST /jobs", job.fields()),
    ("owner", "POST /jobs/1/void", ""),
    ("owner", "POST /adjustments", "'grade_id':1,'change_kg':10,'reason':'stocktake'"),
    ("owner", "POST /sales", "'grade_id':1,'buyer':'Mill','kg':10,'due_on':'2027-04-01'"),
    ("clerk", "POST /deliveries", "'sale_id':1,'kg':1"),
    ("owner", "POST /deliveries/1/void", ""),
    ("owner", "POST /sales/1/cancel", ""),
  ]
}

fn every_row() -> List<List<Text?>> {
  test_db.rows("""
    select query_to_xml('select * from ' || tablename || ' order by 1', false, false, '')::text
    from pg_tables where schemaname = 'public' and tablename not like 'st\\_%' order by tablename
    """)
}

test "no route saves a write that was begun before its token was ended or replaced" {
  set_time_limit(5m)

  // After a few seconds, the server library looks the token up again by itself.
  (ending, pause) = (each("DELETE", "POST"), each(0s, 10s))
  with_yard(() => {
    _ = scene.hire_crew()
    expect scenarios.served_routes().count(((method, _)) => method != "GET") == writes().size

    accounts = Map.of_pairs([("owner", 2), ("clerk", 3), ("hand", 4)])
    for (role, route, fields) in writes() {
      for id in Set.of([accounts[role], accounts["owner"]]) {
        leaver = new_token("holder", id)
        begin(leaver, route, fields)
        expect owner().call(ending, "/accounts/{id}/token", "").status() is 201 | 204
        before = every_row()
        scenarios.wait(pause)
        expect finish(leaver).status() == 401
        expect every_row() == before
      }

      // The same request is saved if its token lasts.
      stayer = new_token("holder", accounts[role])
      before = every_row()
      begin(stayer, route, fields)
      scenarios.wait(pause)
      expect finish(stayer).status() is 200 | 201 | 204
      expect every_row() != before
    }
  })
}

test "a body that's too large gets 413 from a caller whose token is stored" {
  with_yard(() => {
    crew = scene.hire_crew()
    large = body(" ".repeat(70_000))
    expect crew.partner.post("/kinds", large).status() == 413
    expect crew.clerk.post("/purchases", large).status() == 413
    expect crew.hand.post("/jobs", large).status() == 413
  })
}
