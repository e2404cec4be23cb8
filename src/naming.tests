// No two kinds, grades or heaps share a name, and every route that's refused one says so alike.
import keys
import tasks
import server/scenarios { Reply }
import ./scene { body, owner, with_server }
import ./yard { with_yard }

with scenarios
with Keys, KeyChecks = scene.test_keys()

// `fields` is what else a new one needs.
table Named | path: Str | fields: Str {
  kind      | "/kinds"  | ""
  grade     | "/grades" | ",'metal':'copper','price_per_kg':8"
  heap      | "/heaps"  | ",'kind_id':1"
}

fn add(named: Named, name: Str) -> Reply {
  owner().post(named.path, body("'name':'{name}'{named.fields}"))
}

fn rename(named: Named, id: Int, name: Str) -> Reply {
  owner().patch("{named.path}/{id}", body("'name':'{name}'"))
}

fn outcome(reply: Reply) -> Text {
  if reply.status() is 200 | 201 { return "saved" }
  "{reply.status()} {reply.text_at("code")}"
}

// Names are compared exactly, so these are all different.
const names: List<Text> = ["Motors", "motors", "Motors ", "Cable"]

type Choice = Int where 0 <= it <= 3
type Step = add(Choice) | rename(Choice, Choice)
type Steps = List<Step> where 4 <= it.size <= 12

test "a name is refused with name_taken just when another has it" (steps: Steps) {
  set_time_limit(5m)
  with_server(() => {
    for named in Named.all {
      var held = [0, 1].map(at => (scene.created(add(named, names[at])), names[at]))
      for step in steps {
        match step {
          :add(choice) => {
            is_taken = held.any(((_, name)) => name == names[choice])
            reply = add(named, names[choice])
            expect outcome(reply) == if is_taken { "409 name_taken" } else { "saved" }
            if not is_taken { held.push((reply.int_at("id"), names[choice])) }
          }
          :rename(pick, choice) => {
            id = held[pick % held.size].0
            is_taken = held.any(((other, name)) => other != id and name == names[choice])
            expect outcome(rename(named, id, names[choice]))
              == if is_taken { "409 name_taken" } else { "saved" }
            if not is_taken { held[pick % held.size].1 = names[choice] }
          }
        }
      }

      listed = owner().get(named.path)
      for at, (_, name) in held { expect listed.text_at("items.{at}.name") == name }
    }
  })
}

test "a rename that's refused says what has the name, and changes no other field" {
  with_yard(() => {
    brass = scene.add_grade("Brass", "other", "4")
    cable = scene.add_kind("Cable")
    bay = scene.add_heap("Bay 2", cable)
    before = scene.read_all(["/grades", "/kinds", "/heaps"])
    for (named, id, fields) in [
      (Named.grade, brass, "'name':'Copper','metal':'copper','price_per_kg':5"),
      (Named.kind, cable, "'name':'Motors','unsorted_price_per_kg':1"),
      (Named.heap, bay, "'name':'Bay 1','kind_id':1"),
    ] {
      refused = owner().patch("{named.path}/{id}", body(fields))
      expect outcome(refused) == "409 name_taken"
      expect refused.text_at("error") == "another {named.name} has that name"
    }

    expect scene.read_all(["/grades", "/kinds", "/heaps"]) == before
  })
}

test "of those who ask for one name at once, one gets it and the rest get name_taken" {
  set_time_limit(5m)
  named = each(Named.all)
  with_server(() => {
    if named == :heap { _ = scene.add_kind("Motors") }
    for name in ["One", "Two"] { _ = scene.created(add(named, name)) }
    outcomes = simulate(only: [], () => tasks.map_index(3, turn => {
      outcome(if turn == 0 { add(named, "Cable") } else { rename(named, turn, "Cable") })
    }))

    expect outcomes.sorted() == ["409 name_taken", "409 name_taken", "saved"]
  })
}
