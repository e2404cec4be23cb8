// Helpers for tests that run the real server beside an empty database, on a simulated network and
// clock. There's one for each request that tests share. Most tests start from yard.tests.
import keys { FakeKeys }
import server/db { Schema }
import server/scenarios { Reply, TestClient, as_user }
import server/test_db
import ./database
import ./main

const admin_token: Str = "the admin's token for tests"

// The test database accepts any client, so its password is empty.
pub fn test_keys() -> FakeKeys {
  FakeKeys.with_keys([("DATABASE_URL", "".bytes), ("ADMIN_TOKEN", admin_token.bytes)])
}

pub fn with_server(scene: fn()) { test_db.run(main.main, database.Migrations.steps, scene) }

// ## Callers

pub fn with_token(name: Str, token: Str) -> TestClient {
  as_user(name).with_header("authorization", "Bearer {token}")
}

pub fn owner() -> TestClient { with_token("owner", admin_token) }

pub fn new_token(name: Str, account: Int) -> TestClient {
  with_token(name, owner().post("/accounts/{account}/token", "").text_at("token"))
}

pub fn hire(name: Str, role: Str) -> TestClient {
  new_token(name, created(owner().post("/accounts", body("'name':'{name}','role':'{role}'"))))
}

// The partner is a second owner. If nobody was hired before, their accounts are 2, 3 and 4.
pub data Crew { partner: TestClient, clerk: TestClient, hand: TestClient }

pub fn hire_crew() -> Crew {
  Crew { partner: hire("pat", "owner"), clerk: hire("cleo", "clerk"), hand: hire("hal", "hand") }
}

// ## Requests
// The admin sends each, unless it's told who does.

// Returns the id of what a request has added.
pub fn created(reply: Reply) -> Int {
  expect reply.status() == 201
  reply.int_at("id")
}

// Turns single quotes into double ones, so that a body can have values in it and still be legible.
pub fn body(fields: Str) -> Text { "\{{fields.replace("'", "\"")}}" }

pub fn add_grade(name: Str, metal: Str, price: Str) -> Int {
  created(owner().post("/grades", body("'name':'{name}','metal':'{metal}','price_per_kg':{price}")))
}

pub fn add_kind(name: Str, unsorted_price: Str? = none) -> Int {
  price = if unsorted_price is some(per_kg) { ",'unsorted_price_per_kg':{per_kg}" } else { "" }
  created(owner().post("/kinds", body("'name':'{name}'{price}")))
}

pub fn set_unsorted_price(kind: Int, price: Str) {
  expect owner().patch("/kinds/{kind}", body("'unsorted_price_per_kg':{price}")).status() == 200
}

pub fn set_rates(labor: Str, disposal: Str, margin: Str) {
  rates = body("'labor_per_hour':{labor},'disposal_per_kg':{disposal},'margin_percent':{margin}")
  expect owner().put("/rates", rates).status() == 200
}

pub fn add_heap(name: Str, kind: Int) -> Int {
  created(owner().post("/heaps", body("'name':'{name}','kind_id':{kind}")))
}

pub fn change_kind(heap: Int, kind: Int) -> Reply {
  owner().patch("/heaps/{heap}", body("'kind_id':{kind}"))
}

pub fn buy(clerk: TestClient, heap: Int, kg: Str, price: Str = "1") -> Reply {
  clerk.post("/purchases", body("'heap_id':{heap},'seller':'Sam','kg':{kg},'price_per_kg':{price}"))
}

// A job that hasn't been sent yet. To vary one, write `JobRequest { ..job, waste: "99" }`. Its
// numbers are text, so that they needn't be valid, and a field that's none is left out of the body.
pub data JobRequest {
  heap: Int,
  input: Text,
  hours: Text,
  outputs: List<(Int, Text)>,    // Each is a grade and its weight.
  to_heaps: List<(Int, Text)>?,  // Each is a heap and its weight.
  waste: Text,
  difference: Text?,
  reason: Text?,
  in_place_of: Int? = none,
}

pub fn new_job(
  heap: Int,
  input: Text,
  hours: Text = "1",
  outputs: List<(Int, Text)> = [],
  to_heaps: List<(Int, Text)>? = none,
  waste: Text = "0",
  difference: Text? = none,
  reason: Text? = none,
) -> JobRequest {
  JobRequest { heap, input, hours, outputs, to_heaps, waste, difference, reason }
}

pub fn JobRequest.fields(self) -> Text {
  var fields = "'heap_id':{@heap},'hours':{@hours},'input_kg':{@input},'waste_kg':{@waste}"
  fields += ",'outputs':{weights_by("grade_id", @outputs)}"
  if @to_heaps is some(passed) { fields += ",'to_heaps':{weights_by("heap_id", passed)}" }
  if @difference is some(kg) { fields += ",'difference_kg':{kg}" }
  if @reason is some(why) { fields += ",'difference_reason':'{why}'" }
  if @in_place_of is some(named) { fields += ",'in_place_of':{named}" }
  fields
}

fn weights_by(id_field: Str, weights: [(Int, Text)]) -> Text {
  items = weights.map(((id, kg)) => body("'{id_field}':{id},'kg':{kg}"))
  "[{items.join(",")}]"
}

pub fn JobRequest.send(self, by: TestClient? = none) -> Reply {
  (by else owner()).post("/jobs", body(@fields()))
}

pub fn promise(grade: Int, kg: Str, due_on: Str = "2027-04-01") -> Reply {
  owner().post("/sales", body("'grade_id':{grade},'buyer':'Mill','kg':{kg},'due_on':'{due_on}'"))
}

pub fn deliver(sale: Int, kg: Str, by: TestClient? = none) -> Reply {
  (by else owner()).post("/deliveries", body("'sale_id':{sale},'kg':{kg}"))
}

// `place` is the body's field for a heap or a grade.
pub fn adjust(place: Str, change_kg: Str) -> Reply {
  owner().post("/adjustments", body("{place},'change_kg':{change_kg},'reason':'stocktake'"))
}

// `records` is "purchases", "jobs" or "deliveries".
pub fn void(records: Str, id: Int, by: TestClient? = none) -> Reply {
  (by else owner()).post("/{records}/{id}/void", "")
}

// ## Reading the books
// A new database numbers its grades and kinds from 1, and lists them in that order.

pub fn heap_kg(heap: Int) -> Text { owner().get("/heaps/{heap}").json_at("kg") }
pub fn pile_kg(grade: Int) -> Text { owner().get("/grades").json_at("items.{grade - 1}.pile_kg") }
pub fn yield_of(kind: Int) -> Reply { owner().get("/kinds/{kind}/yield") }
pub fn warning_count() -> Int { owner().get("/warnings").int_at("items.size") }

// Returns a kind's ceiling, and the jobs and kilograms that it rests on.
pub fn ceiling_and_sample(kind: Int) -> List<Text> {
  reply = owner().get("/ceilings")
  ["ceiling_per_kg", "jobs", "sorted_kg"].map(field => reply.json_at("items.{kind - 1}.{field}"))
}

pub fn ceiling(kind: Int) -> Text { ceiling_and_sample(kind)[0] }

// Returns what each path shows, for a test that none of it changes.
pub fn read_all(paths: [Str]) -> List<Text> {
  paths.map(path => {
    reply = owner().get(path)
    expect reply.status() == 200
    reply.body
  })
}
