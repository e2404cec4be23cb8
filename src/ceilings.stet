// The most that the yard can afford to pay for each kind of scrap.
import json { Json }
import server/db { Tx }
import server/http
import server/row_ids { Id }
import server/verbs { Verbs }
import ./access { Clerk, Kinds }
import ./kinds { Kind }
import ./rates { Rates }
import ./sample { Samples }
import ./tokens { Bearer }
import ./units { Kg, Price }
import ./worth { Returns }
import ./yields

pub fn add_routes(edit router: http.Router<Bearer>) { router.query("GET /ceilings", list_ceilings) }

// `jobs` and `sorted_kg` say how much experience the price rests on. With none, it rests on the
// unsorted price alone.
data Ceiling {
  kind_id: Id<Kinds>,
  name: Text,
  ceiling_per_kg: Price? = none,
  jobs: Int = 0,
  sorted_kg: Kg = 0,
}

Ceiling is Json { writes_null = true }

// A kind's ceiling comes from its own jobs and its own unsorted price, and there's one whenever it
// has either.
spec fn is_ceiling_of(
  line: Ceiling,
  kind: Kind,
  samples: Samples,
  later: Returns,
  costs: Rates,
) -> Bool {
  price = kind.unsorted_price_per_kg
  line.kind_id == kind.id and match samples.get(kind.id) {
    some(tried) => line.ceiling_per_kg is some(most)
      and worth.leaves_margin(most.units, tried, later, price, costs)
      and not worth.leaves_margin(most.units + 1, tried, later, price, costs)
    none => line.jobs == 0 and line.sorted_kg == 0 and match line.ceiling_per_kg {
      some(most) => price > 0
        and worth.leaves_margin_unsorted(most.units, price, costs)
        and not worth.leaves_margin_unsorted(most.units + 1, price, costs)
      none => price == 0
    }
  }
}

fn ceilings_of(edit tx: Tx, wanted: [Kind], costs: Rates) -> List<Ceiling> {
  claim before yields.samples_for(_, kind_ids) { kind_ids == wanted.map(kind => kind.id) }
  claim if succeeds {
    result.size == wanted.size
      and last yields.samples_for returned samples
      and last worth.returns_of returned later
      and worth.covers_every_stage(later, samples, costs)
      and every at, line in result { is_ceiling_of(line, wanted[at], samples, later, costs) }
  }

  samples = yields.samples_for(edit tx, wanted.map(kind => kind.id))
  later = worth.returns_of(samples, costs)
  wanted.map(kind => ceiling_of(kind, samples, later, costs))
}

fn ceiling_of(kind: Kind, samples: Samples, later: Returns, costs: Rates) -> Ceiling {
  claim is_ceiling_of(result, kind, samples, later, costs)

  tried = samples.get(kind.id) else return Ceiling {
    kind_id: kind.id,
    name: kind.name,
    ceiling_per_kg: worth.unsorted_ceiling(kind.unsorted_price_per_kg, costs),
  }

  Ceiling {
    kind_id: kind.id,
    name: kind.name,
    ceiling_per_kg: worth.ceiling(tried, later, kind.unsorted_price_per_kg, costs),
    jobs: tried.jobs,
    sorted_kg: tried.input,
  }
}

// Returns none if the kind has neither a job nor an unsorted price, or the rates haven't been set.
pub fn price_for(edit tx: Tx, kind_id: Id<Kinds>) -> Price? {
  costs = try rates.find(edit tx)
  kind = kinds.find(edit tx, kind_id)
  ceilings_of(edit tx, [kind], costs)[0].ceiling_per_kg
}

data CeilingList is Json { items: List<Ceiling> }

fn list_ceilings(_: Clerk, edit tx: Tx) -> CeilingList {
  costs = rates.required(edit tx)
  all_kinds = kinds.all(edit tx)
  CeilingList { items: ceilings_of(edit tx, all_kinds, costs) }
}
