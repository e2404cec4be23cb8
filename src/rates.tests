import keys
import server/scenarios
import ./scene { body, owner, with_server }

with scenarios
with Keys, keys.KeyChecks = scene.test_keys()

test "there are no rates until they're set, and then the latest apply" {
  with_server(() => {
    expect owner().get("/rates").text_at("code") == "rates_not_set"
    scene.set_rates(labor: "18", disposal: "0.1", margin: "10")
    scene.set_rates(labor: "20", disposal: "0.15", margin: "12.5")
    expect owner().get("/rates").body
      == body("'labor_per_hour':20.00,'disposal_per_kg':0.1500,'margin_percent':12.50")
    expect owner().put("/rates", body("'labor_per_hour':20")).status() == 400
  })
}
