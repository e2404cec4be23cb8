// What each role may do and see.
import keys
import server/access_test { Customer }
import server/request_search
import server/scenarios { anonymous }
import server/test_db
import server/two_worlds
import ./scene { JobRequest, body, created, hire, new_job, owner, with_server }
import ./yard { aluminum, copper, motor_bay, motor_job, with_yard }

with scenarios
with Keys, KeyChecks = scene.test_keys()

// Each route, and the roles that may call it besides the owner's.
const routes: List<(Str, Str)> = [
  ("GET /grades", "hand clerk"),
  ("GET /kinds", "hand clerk"),
  ("GET /kinds/1/yield", "hand clerk"),
  ("GET /heaps", "hand clerk"),
  ("GET /heaps/1", "hand clerk"),
  ("GET /jobs", "hand clerk"),
  ("GET /jobs/1", "hand clerk"),
  ("GET /stock", "hand clerk"),
  ("POST /jobs", "hand"),
  ("POST /heaps", "clerk"),
  ("GET /purchases", "clerk"),
  ("POST /purchases", "clerk"),
  ("GET /ceilings", "clerk"),
  ("GET /sales", "clerk"),
  ("GET /deliveries", "clerk"),
  ("POST /deliveries", "clerk"),
  ("GET /accounts", ""),
  ("POST /accounts", ""),
  ("POST /accounts/1/token", ""),
  ("DELETE /accounts/1/token", ""),
  ("POST /grades", ""),
  ("PATCH /grades/1", ""),
  ("POST /kinds", ""),
  ("PATCH /kinds/1", ""),
  ("PATCH /heaps/1", ""),
  ("GET /rates", ""),
  ("PUT /rates", ""),
  ("GET /advice", ""),
  ("GET /warnings", ""),
  ("POST /sales", ""),
  ("POST /sales/1/cancel", ""),
  ("GET /adjustments", ""),
  ("POST /adjustments", ""),
  ("POST /purchases/1/void", ""),
  ("POST /jobs/1/void", ""),
  ("POST /deliveries/1/void", ""),
]

test "each route lets in just the roles that it should" {
  with_server(() => {
    workers = [("hand", hire("hal", "hand")), ("clerk", hire("cleo", "clerk"))]
    for (route, allowed) in routes {
      (method, rest) = route.cut(' ')
      path = rest else panic("a route has a path")
      expect anonymous().call(method, path, "").status() == 401
      expect owner().call(method, path, "").status() is not (401 | 403 | 405)
      for (role, worker) in workers {
        expect (worker.call(method, path, "").status() != 403) == allowed.contains(role)
      }
    }
  })
}

test "a clerk or a hand who is refused is told whose job it is" {
  with_server(() => {
    crew = scene.hire_crew()
    expect crew.hand.get("/ceilings").text_at("error") == "that's for the clerk or the owner"
    expect motor_job.send(by: crew.clerk).text_at("error") == "that's for a hand or the owner"
  })
}

// ## Searches
// These find the routes by themselves, so they also cover any that's added later.

// The test asks for two customers. Here they're two crews, who share the one yard.
fn set_up_crew(name: Str) -> Customer {
  (clerk, hand) = (hire("{name} clerk", "clerk"), hire("{name} hand", "hand"))
  scene.set_rates(labor: "123456.78", disposal: "4321.9876", margin: "10")
  grade = scene.add_grade("{name} copper", "copper", "8")
  heap = scene.add_heap("{name} bay", scene.add_kind("{name} motors"))
  next_heap = scene.add_heap("{name} bin", scene.add_kind("{name} stators"))
  purchase = "'heap_id':{heap},'seller':'{name} seller','kg':100,'price_per_kg':1"
  job = new_job(
    heap,
    "10",
    outputs: [(grade, "4")],
    waste: "5.5",
    difference: "0.5",
    reason: "{name} dust",
  )
  sale = "'grade_id':{grade},'buyer':'{name} buyer','kg':20,'due_on':'2027-04-01'"
  for _ in 0..2 {
    _ = created(clerk.post("/purchases", body(purchase)))
    _ = created(job.send(by: hand))
  }

  _ = created(JobRequest { ..job, in_place_of: 1 }.send())
  _ = created(new_job(heap, "10", to_heaps: [(next_heap, "6")], waste: "4").send(by: hand))

  sale_id = created(owner().post("/sales", body(sale)))
  _ = created(clerk.post("/deliveries", body("'sale_id':{sale_id},'kg':1")))
  _ = created(scene.adjust("'heap_id':{heap}", "5"))
  _ = created(scene.adjust("'grade_id':{grade}", "5"))

  workers = [clerk, hand]
  Customer {
    people: [owner(), clerk, hand],
    // A new route that writes is taken to be the owner's, until it's listed here.
    refused: [
      (clerk, "POST PUT PATCH DELETE /* except /heaps /purchases /deliveries"),
      (hand, "POST PUT PATCH DELETE /* except /jobs"),
    ],
    never_changes: [
      (workers, "select * from rates"),
      (workers, "select id, name, metal, price_per_kg from grade"),
      (workers, "select * from kind"),
      (workers, "select id, grade_id, buyer, kg, due_on, is_canceled from sale"),
      (workers, "select * from adjustment"),
      (workers, "select id from purchase where voided_at is not null"),
      (workers, "select id from job where voided_at is not null"),
      (workers, "select id from delivery where voided_at is not null"),
      (workers, "select id, name, role, token_hash::text from account"),
      (workers, "select id from job where in_place_of is not null"),
      ([clerk], "select * from job"),
      ([clerk], "select * from transfer"),
      ([hand], "select * from purchase"),
      ([hand], "select * from delivery"),
    ],
    never_sees: [
      (workers, "select labor_per_hour, disposal_per_kg from rates"),
      (workers, "select reason from adjustment"),
      ([hand], "select seller from purchase"),
      ([hand], "select buyer from sale"),
    ],
  }
}

test "no route lets a clerk or a hand set prices, promise sales or correct the books" {
  set_time_limit(5m)
  access_test.run(with_server, set_up_crew, [:shared("/*")], read_rows: test_db.rows)
}

test "no request breaks one of the database's rules, or gets a 500" (seed: request_search.Seed) {
  set_time_limit(5m)
  request_search.run(with_server, seed, set_up_crew, requests: 300)
}

test "a hand can't tell what the yard pays, or what it has promised" {
  set_time_limit(5m)
  two_worlds.run(
    case => with_yard(is_priced: false, case),
    worlds => {
      hand = hire("hal", "hand")
      _ = motor_job.send(by: hand)
      _ = worlds.secretly_either(
        owner: owner(),
        outsiders: [hand, anonymous()],
        () => {
          scene.set_rates(labor: "20", disposal: "0.1", margin: "10")
          _ = scene.buy(owner(), motor_bay, kg: "10", price: "0.5")
          scene.promise(copper, kg: "5")
        },
        () => {
          scene.set_rates(labor: "90", disposal: "2", margin: "30")
          _ = scene.buy(owner(), motor_bay, kg: "10", price: "3")
          scene.promise(aluminum, kg: "5000")
        },
      )
    },
  )
}
