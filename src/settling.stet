// The routes by which dispatchers settle doubtful loads.
import error
import json { Json }
import time { Timestamp }
import server/http { Request, Response, Staff }
import server/verbs { Verbs }
import ./dockets { Docket }
import ./loads { Load }
import ./mine { Name }
import ./settlements { Ends, Ruling, Settlement, observed_ends }
import ./state { State, database }
import ./survey

pub fn add_routes(edit router: http.Router<Text>) {
  router.write("POST /settlements", settle)
  router.write("DELETE /settlements/:id", withdraw)
}

type Note = Text where 1 <= it.char_count() <= 200, "must be 1 to 200 characters"

data SettlementForm is Json {
  truck: Name,
  counted_at: Timestamp,
  note: Note,
  void: Bool = false,
  shovel: Name?,
  dump: Name?,
}

fn SettlementForm.check(self, state: State) {
  gives_zone = @shovel is not none or @dump is not none
  error.check(@void != gives_zone, "a settlement either is void, or gives a shovel or a dump")
  if @shovel is some(zone) {
    error.check(state.zones.get(zone) is some(:shovel), "there's no such shovel")
  }

  if @dump is some(zone) {
    error.check(state.zones.get(zone) is some(:dump), "there's no such dump")
  }
}

fn SettlementForm.ruling_on(self, load: Load) -> Ruling {
  if @void { :void(observed_ends(load)) } else { :fill_in(Ends { shovel: @shovel, dump: @dump }) }
}

fn SettlementForm.conflict_with(self, docket: Docket) -> error.Error? {
  load = docket.load
  if load.fate is :aboard {
    return error.conflict("the load is still aboard", code: "aboard")
  }

  if not docket.settlements.is_empty() {
    return error.conflict("the load already has a settlement", code: "already_settled")
  }

  if (@shovel is not none and load.shovel is not none)
      or (@dump is not none and load.dump() is not none) {
    return error.conflict("that was observed, and can't be settled", code: "observed")
  }

  none
}

// A load that's lost in a silence counts as that ends, and so does the next if it's already being
// tipped. Either may need settling, so this takes the first that the form suits.
fn SettlementForm.choose_load(self, named: [Docket]) -> Load {
  suited = named.first_where(docket => @conflict_with(docket) is none)
  docket = suited else named.first() else fail error.not_found("there's no such load")
  if @conflict_with(docket) is some(conflict) { fail conflict }
  docket.load
}

data Receipt is Json { id: Text }

fn settle(caller: Staff<Text>, request: Request, form: SettlementForm) -> Response {
  database.write(request, caller, (state, tx) => {
    form.check(state)
    (second, fraction) = form.counted_at.to_parts()
    named: List<Docket> = if fraction == 0 {
      survey.dockets_counted_at(state, caller, form.truck, second)
    } else {
      []
    }

    load = form.choose_load(named)

    id = tx.new_id()
    state.settlements.add(id, Settlement {
      truck: form.truck,
      counted_at: load.counted_at,
      last_laden_at: load.last_seen_at,
      ruling: form.ruling_on(load),
      note: form.note,
      by: tx.user_id,
      at: tx.now.seconds(),
    })

    http.json_of(201, Receipt { id })
  })
}

fn withdraw(caller: Staff<Text>, request: Request, id: Str) -> Response {
  database.write(request, caller, (state, _) => {
    if not state.settlements.withdraw(id) { fail error.not_found("there's no such settlement") }
    http.empty(204)
  })
}
