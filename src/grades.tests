import keys
import server/scenarios
import ./scene { body, new_job, owner, with_server }
import ./yard { motor_bay, copper, motors, with_yard }

with scenarios
with Keys, keys.KeyChecks = scene.test_keys()

test "a grade needs a name of its own and a price that isn't negative" {
  with_server(() => {
    bright = body("'name':'Bright','metal':'copper','price_per_kg':8.5")
    expect owner().post("/grades", bright).json_at("price_per_kg") == "8.5000"
    expect owner().post("/grades", bright).text_at("code") == "name_taken"
    expect owner().post("/grades", bright.replace("8.5", "-1")).status() == 400
    expect owner().post("/grades", bright.replace("Bright", " ")).contains("not be blank")
  })
}

test "a grade's price can change, but not its pile" {
  with_server(() => {
    id = scene.add_grade("Bright", "copper", "8.5")
    expect owner().patch("/grades/{id}", body("'price_per_kg':9")).status() == 200
    expect owner().patch("/grades/{id}", body("'pile_kg':1")).status() == 400
    expect owner().get("/grades").json_at("items.0.price_per_kg") == "9.0000"
    expect owner().get("/grades").text_at("items.0.metal") == "copper"
    expect owner().patch("/grades/99", body("'price_per_kg':9")).status() == 404
  })
}

test "a grade can't be renamed to another's name" {
  with_server(() => {
    _ = scene.add_grade("Bright", "copper", "8.5")
    burnt = scene.add_grade("Burnt", "copper", "8")
    refused = owner().patch("/grades/{burnt}", body("'name':'Bright'"))
    expect refused.status() == 409 and refused.text_at("code") == "name_taken"
    expect owner().patch("/grades/{burnt}", body("'name':'Burnt'")).status() == 200
  })
}

// What the stock shows of one metal: in the piles, in the heaps, and on the line for Bay 1.
fn stock_of(metal: Str) -> List<Text> {
  counted = owner().get("/stock")
  ["{metal}.in_piles_kg", "{metal}.in_heaps_kg", "heaps.0.{metal}_kg"].map(
    at => counted.json_at(at)
  )
}

fn priced_reports() -> List<Text> {
  scene.read_all(["/ceilings", "/advice", "/warnings", "/heaps"])
}

test "a grade that was entered as the wrong metal can be put right" {
  with_yard(() => {
    crew = scene.hire_crew()
    cast = scene.add_grade("Cast aluminum", "copper", "1.5")
    job = new_job(
      motor_bay,
      "1000",
      hours: "5",
      outputs: [(copper, "20"), (cast, "100")],
      waste: "880",
    )

    _ = scene.created(job.send(by: crew.hand))
    _ = scene.created(scene.promise(cast, kg: "1001"))
    expect stock_of("copper") == ["120.000", "1080.000", "1080.000"]
    expect stock_of("aluminum") == ["0.000", "0.000", "0.000"]
    before = priced_reports()

    expect owner().patch("/grades/{cast}", body("'metal':'gold'")).status() == 400
    expect crew.clerk.patch("/grades/{cast}", body("'metal':'aluminum'")).status() == 403
    corrected = owner().patch("/grades/{cast}", body("'metal':'aluminum'"))
    expect corrected.status() == 200
    expect corrected.body == body(
      "'id':4,'name':'Cast aluminum','metal':'aluminum','price_per_kg':1.5000,'pile_kg':100.000"
    )

    expect stock_of("copper") == ["20.000", "180.000", "180.000"]
    expect stock_of("aluminum") == ["100.000", "900.000", "900.000"]
    expect scene.yield_of(motors).text_at("learned.grades.1.metal") == "aluminum"
    expect priced_reports() == before
  })
}
