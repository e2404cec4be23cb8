import keys
import server/scenarios
import ./scene { body, owner, with_server }

with scenarios
with Keys, keys.KeyChecks = scene.test_keys()

test "a kind fetches nothing unsorted until the owner gives it a price" {
  with_server(() => {
    id = scene.add_kind("Motors")
    expect owner().get("/kinds").json_at("items.0.unsorted_price_per_kg") == "0.0000"
    expect owner().patch("/kinds/{id}", body("'unsorted_price_per_kg':0.6")).status() == 200
    expect owner().get("/kinds").json_at("items.0")
      == body("'id':{id},'name':'Motors','unsorted_price_per_kg':0.6000")
  })
}

test "no two kinds have the same name" {
  with_server(() => {
    _ = scene.add_kind("Motors")
    expect owner().post("/kinds", body("'name':'Motors'")).status() == 409

    cable = scene.add_kind("Cable")
    refused = owner().patch("/kinds/{cable}", body("'name':'Motors'"))
    expect refused.status() == 409 and refused.text_at("code") == "name_taken"
    expect owner().patch("/kinds/{cable}", body("'name':'Cable'")).status() == 200
  })
}
