// A yard with one grade, 10,000 kg of motors and someone in each role.
import server/scenarios { TestClient }
import ./scene { body, created, hire, owner }

pub const copper = 1
pub const motors = 1
pub const bay = 1

// Their accounts are 2, 3 and 4. The partner is a second owner.
pub data Crew { partner: TestClient, clerk: TestClient, hand: TestClient }

pub fn open_yard() -> Crew {
  scene.set_rates(labor: "20", disposal: "0.1", margin: "10")
  _ = scene.add_grade("Copper", "copper", "8")
  _ = created(owner().post("/kinds", body("'name':'Motors','unsorted_price_per_kg':0.5")))
  _ = created(scene.buy(owner(), scene.add_heap("Bay 1", motors), "10000"))
  Crew { partner: hire("pat", "owner"), clerk: hire("cleo", "clerk"), hand: hire("hal", "hand") }
}

// The body of a job that sorts motors into copper and waste. `more` is any other fields, each after
// a comma.
pub fn job(input: Int, hours: Int, copper_kg: Int, more: Str = "") -> Text {
  body("""
    'heap_id':{bay},'hours':{hours},'input_kg':{input},{scene.outputs([(copper, "{copper_kg}")])},
    'waste_kg':{input - copper_kg}{more}
    """)
}
