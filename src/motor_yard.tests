// A yard that strips motors into stators, and those into windings, for the tests of stages.
import server/scenarios { Reply }
import ./scene { body, created, owner }

pub const copper = 1
pub const aluminum = 2

// Each kind has one heap, with the same id.
pub const motors = 1
pub const stators = 2
pub const windings = 3

pub fn open_yard() {
  scene.set_rates(labor: "20", disposal: "0.1", margin: "10")
  _ = scene.add_grade("Copper", "copper", "8")
  _ = scene.add_grade("Aluminum", "aluminum", "1.5")
  for (name, price) in [("Motors", "0.5"), ("Stators", "0.8"), ("Windings", "0")] {
    kind = owner().post("/kinds", body("'name':'{name}','unsorted_price_per_kg':{price}"))
    _ = scene.add_heap(name, created(kind))
  }

  _ = created(scene.adjust("'heap_id':{motors}", "10000"))
}

// `more` is any other fields of the body, each after a comma.
pub fn job(
  heap: Int,
  input: Str,
  hours: Str = "1",
  outputs: [(Int, Str)] = [],
  to_heaps: [(Int, Str)] = [],
  waste: Str = "0",
  more: Str = "",
) -> Reply {
  passed = to_heaps.map(((to, kg)) => body("'heap_id':{to},'kg':{kg}"))
  owner().post("/jobs", body("""
    'heap_id':{heap},'hours':{hours},'input_kg':{input},{scene.outputs(outputs)},
    'to_heaps':[{passed.join(",")}],'waste_kg':{waste}{more}
    """))
}

// Passes all of a job's input on to one heap.
pub fn pass(from: Int, to: Int, kg: Str = "10") -> Reply { job(from, kg, to_heaps: [(to, kg)]) }

pub fn strip() -> Int {
  metal: [(Int, Str); 2] = [(copper, "20"), (aluminum, "100")]
  created(
    job(motors, "1000", hours: "5", outputs: metal, to_heaps: [(stators, "500")], waste: "380")
  )
}

pub fn sort() -> Int {
  created(job(stators, "200", hours: "4", outputs: [(copper, "50")], waste: "150"))
}

// What the three heaps hold, and then the two piles.
pub fn weights() -> List<Text> {
  [motors, stators, windings].map(heap => scene.heap_kg(heap))
    + [copper, aluminum].map(grade => scene.pile_kg(grade))
}
