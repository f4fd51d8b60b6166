// Putting the console's advice together, and following it.
part of shift

// A run comes first, if one is advised, and spare cards come last.
pub fn Shift.advice(self) -> List<Advice> {
  // Nothing in the draft is left out.
  claim result.size >= @draft().advice.size + @draft().surpluses.size

  (draft, readings) = (@draft(), readings_from(@floor))
  var advice = draft.advice + draft.surpluses.map(surplus => weigh(surplus, @ledger, readings))
  if advise_run(@ledger, readings) is some(run) { advice.insert(0, run) }
  advice
}

fn Shift.draft(self) -> Draft { draft_advice(@ledger, @floor.plan, @floor.tugger, @now()) }

spec fn Shift.advises_run(self) -> Bool { @advice().any(it => it is :run_from_dock(_, _, _)) }

pub fn Shift.follow(edit self, advice: Advice) {
  claim is_advised(@floor.deck, old @floor.deck, [advice])
  claim if advice is not :run_from_dock(_, _, _) {
    same_places(@floor.deck, old @floor.deck) and @floor.runner == old @floor.runner
  }

  // A run, or retiring cards, changes just what the console supposed when it tried its forecast.
  claim if advice is :run_from_dock(part, _, _) {
    if (old self).dispatch_for(part) is :from_dock(card) {
      scan = Scan { card, part, place: :runner, time: old @floor.now }
      has_left_dock(card, @floor, old @floor) and identical(@ledger, (old @ledger).with_scan(scan))
    } else {
      identical(self, old self)
    }
  }

  claim if advice is :retire(part, count, _) {
    identical(@ledger, after_retiring(old @ledger, part, count, @now()))
      and identical(readings_from(@floor), readings_from(old @floor))
  }

  match advice {
    :run_from_dock(part, _, _) => @send_runner_from_dock(part)
    :replace(card) => @replace_card(card)
    :write_off(card) => @write_off(card)
    :hitch_cart => if Carts.of(@floor.tugger.carts + 1) is some(carts) { @set_carts(carts) }
    :add(part, count, _) => for _ in 0..count { @add_card(part) }
    :retire(part, count, _) => for done in 0..count {
      invariant identical(@ledger, after_retiring(old @ledger, part, done, @now()))
      invariant every it: Part {
        @floor.deck.units_at_station(it) == (old @floor.deck).units_at_station(it)
      }

      @retire_card(part)

      // Without this step, the first invariant needs a long search.
      prove identical(@ledger, after_retiring(old @ledger, part, done + 1, old @floor.now)) by {
        unfold after_retiring(old @ledger, part, done + 1, old @floor.now)
      }
    }
  }
}

fn Shift.follow_all(edit self) {
  claim is_advised(@floor.deck, old @floor.deck, (old self).advice())
  claim @floor.runner == old @floor.runner or (old self).advises_run()

  all = @advice()
  for done, advice in all {
    invariant is_advised(@floor.deck, old @floor.deck, all[..done])

    // Once he has been sent, no later order puts that back.
    invariant @floor.runner.runs_used > old @floor.runner.runs_used
      or (@floor.runner == old @floor.runner and same_places(@floor.deck, old @floor.deck))

    if @afresh(advice) is some(order) { @follow(order) }
  }
}

// What's left of some advice after the orders before it. Replacing one of a part's missing cards
// may be enough, and any order can change how many spare cards the forecast can do without.
fn Shift.afresh(self, advice: Advice) -> Advice? {
  match advice {
    :run_from_dock(_, _, _) => advice
    :retire(part, _, _) => {
      surplus = try @draft().surpluses.first_where(it => it.part == part)
      weigh(surplus, @ledger, readings_from(@floor))
    }
    else => if @draft().advice.has(advice) { advice } else { none }
  }
}
