import keys
import server/scenarios
import ./scene { body, owner, with_server }

with scenarios
with Keys, keys.KeyChecks = scene.test_keys()

test "a grade needs a name of its own and a price that isn't negative" {
  with_server(() => {
    bright = body("'name':'Bright','metal':'copper','price_per_kg':8.5")
    expect owner().post("/grades", bright).json_at("price_per_kg") == "8.5000"
    expect owner().post("/grades", bright).text_at("code") == "name_taken"
    expect owner().post("/grades", bright.replace("8.5", "-1")).status() == 400
    expect owner().post("/grades", bright.replace("Bright", " ")).contains("not be blank")
  })
}

test "a grade's price can change, but not its metal" {
  with_server(() => {
    id = scene.add_grade("Bright", "copper", "8.5")
    expect owner().patch("/grades/{id}", body("'price_per_kg':9")).status() == 200
    expect owner().patch("/grades/{id}", body("'metal':'other'")).status() == 400
    expect owner().get("/grades").json_at("items.0.price_per_kg") == "9.0000"
    expect owner().patch("/grades/99", body("'price_per_kg':9")).status() == 404
  })
}

test "a grade can't be renamed to another's name" {
  with_server(() => {
    _ = scene.add_grade("Bright", "copper", "8.5")
    burnt = scene.add_grade("Burnt", "copper", "8")
    refused = owner().patch("/grades/{burnt}", body("'name':'Bright'"))
    expect refused.status() == 409 and refused.text_at("code") == "name_taken"
    expect owner().patch("/grades/{burnt}", body("'name':'Burnt'")).status() == 200
  })
}
