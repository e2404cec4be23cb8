// What labor and disposal cost the yard, and the margin that it needs.
import error
import json { Json }
import sql { Row }
import server/db { Tx }
import server/http
import server/verbs { Verbs }
import ./access { Owner }
import ./tokens { Bearer }
import ./units { Margin, Price, Wage }

pub fn add_routes(edit router: http.Router<Bearer>) {
  router.query("GET /rates", show_rates)
  router.change("PUT /rates", set_rates)
}

pub data Rates is Json, Row { labor_per_hour: Wage, disposal_per_kg: Price, margin_percent: Margin }

// There are no default rates, since advice that took labor to be free would be wrong.
pub fn find(edit tx: Tx) -> Rates? {
  tx.one<Rates>("select labor_per_hour, disposal_per_kg, margin_percent from {access.rates()}")
}

pub fn required(edit tx: Tx) -> Rates {
  find(edit tx) else fail error.conflict("the owner hasn't set the rates", code: "rates_not_set")
}

fn show_rates(_: Owner, edit tx: Tx) -> Rates { required(edit tx) }

fn set_rates(owner: Owner, edit tx: Tx, new: Rates) -> Rates {
  tx.execute("delete from {access.rates_to_manage(owner)}")
  tx.insert(access.rates_to_manage(owner), new)
  new
}
