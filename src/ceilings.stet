// The most that the yard can afford to pay for each kind of scrap.
import json { Json }
import server/db { Tx }
import server/http
import server/row_ids { Id }
import server/verbs { Verbs }
import ./access { Clerk, Kinds }
import ./kinds { Kind }
import ./rates { Rates }
import ./units { Kg, Price }
import ./worth
import ./yields

pub fn add_routes(edit router: http.Router<Text>) { router.query("GET /ceilings", list_ceilings) }

// `jobs` and `sorted_kg` say how much experience the price rests on. With none, it rests on the
// unsorted price alone.
data Ceiling {
  kind_id: Id<Kinds>,
  name: Text,
  ceiling_per_kg: Price? = none,
  jobs: Int = 0,
  sorted_kg: Kg = 0,
}

Ceiling is Json { writes_null = true }

fn ceiling_of(edit tx: Tx, kind: Kind, costs: Rates) -> Ceiling {
  // A kind's ceiling comes from its own jobs and its own unsorted price, and there's one whenever
  // it has either.
  claim before yields.sample_of(_, kind_id) { kind_id == kind.id }
  claim if succeeds {
    result.kind_id == kind.id and last yields.sample_of returned found and match found {
      some(tried) =>
        result.ceiling_per_kg == worth.ceiling(tried, kind.unsorted_price_per_kg, costs)
      none => result.jobs == 0 and result.sorted_kg == 0 and match result.ceiling_per_kg {
        some(most) => kind.unsorted_price_per_kg > 0
          and worth.leaves_margin_unsorted(most.units, kind.unsorted_price_per_kg, costs)
          and not worth.leaves_margin_unsorted(most.units + 1, kind.unsorted_price_per_kg, costs)
        none => kind.unsorted_price_per_kg == 0
      }
    }
  }

  tried = yields.sample_of(edit tx, kind.id) else return Ceiling {
    kind_id: kind.id,
    name: kind.name,
    ceiling_per_kg: worth.unsorted_ceiling(kind.unsorted_price_per_kg, costs),
  }

  Ceiling {
    kind_id: kind.id,
    name: kind.name,
    ceiling_per_kg: worth.ceiling(tried, kind.unsorted_price_per_kg, costs),
    jobs: tried.jobs,
    sorted_kg: tried.input,
  }
}

// Returns none if the kind has neither a job nor an unsorted price, or the rates haven't been set.
pub fn price_for(edit tx: Tx, kind_id: Id<Kinds>) -> Price? {
  costs = try rates.find(edit tx)
  kind = kinds.find(edit tx, kind_id)
  ceiling_of(edit tx, kind, costs).ceiling_per_kg
}

data CeilingList is Json { items: List<Ceiling> }

fn list_ceilings(_: Clerk, edit tx: Tx) -> CeilingList {
  costs = rates.required(edit tx)
  all_kinds = kinds.all(edit tx)
  CeilingList { items: all_kinds.map(kind => ceiling_of(edit tx, kind, costs)) }
}
