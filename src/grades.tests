import keys
import server/scenarios
import ./scene { body, owner, with_server }

with scenarios
with Keys, keys.KeyChecks = scene.test_keys()

test "a grade needs a name of its own and a price that isn't negative" {
  with_server(() => {
    bright = body("'name':'Bright','metal':'copper','price_per_kg':8.5")
    expect owner().post("/grades", bright).json_at("price_per_kg") == "8.5000"
    expect owner().post("/grades", bright).text_at("code") == "name_taken"
    expect owner().post("/grades", bright.replace("8.5", "-1")).status() == 400
    expect owner().post("/grades", bright.replace("Bright", " ")).status() == 400
  })
}
