// A shift in progress. This joins the floor to the console, which hears only the floor's scans,
// and carries out the supervisor's orders.
import ./advice { Advice, advise, card_to_retire, rack_room, room_for }
import ./card { Card }
import ./changes {
  fills_for_cards, is_advised, keeps_cards, moves_only_to_runner, same_bins, same_cards,
  same_losses, same_parts, same_places,
}
import ./clock { minute, shift_end }
import ./deck { Deck, with_mark }
import ./dispatch { Dispatch, dispatch_for }
import ./floor { Floor }
import ./forecast { Forecast, Readings, predict, readings_from }
import ./hearing { hear, is_in_step }
import ./hold_ups { HoldUps }
import ./journal { Journal }
import ./ledger { Ledger }
import ./line { Line }
import ./need { Need, need_for }
import ./night_shift { hand_over, work_night_shift }
import ./plan { Mix, Plan, hour_index }
import ./product { Part }
import ./rescue { advise_run }
import ./runner { Run, Runner }
import ./scan { CardId, Scan }
import ./scenario { Event, Mishap, Setup }
import ./spares { after_retiring, after_retiring_one, most_to_retire }
import ./tally { Tally }
import ./trip { is_overdue }
import ./tugger { Carts, Tugger }

pub type Shift {
  // This is private, since its deck shows which cards are lost.
  floor: Floor,
  pub readonly ledger: Ledger,
  pub readonly tally: Tally,
  pub readonly journal: Journal = Journal(),
  // Whether the console's advice is followed as soon as it's given.
  pub readonly is_automatic: Bool = false,
  events: List<Event>,
  // A part is listed here until one of its cards is loose, and so can be dropped, or until a sweep.
  slipping: List<Part> = [],
  hold_ups: HoldUps = HoldUps(),
}
  // Every scan has reached the console, so it knows where each card is, unless that's been dropped.
  claim @floor.deck.scans.is_empty() and @floor.deck.is_as_of(@floor.now)
  claim is_in_step(@ledger, @floor.deck)
  claim @floor.tugger.has_sound_load(@floor.deck)
  claim @floor.runner.has_sound_load(@floor.deck, @floor.now)
  // At most one drop waits for each part.
  claim every part: Part { @slipping.count_of(part) <= 1 }
  claim every method { keeps_cards(@floor.deck, old @floor.deck) }
  // Bins are filled and emptied only as time passes, or filled by her own order to the runner.
  claim every method except [step, send_runner] { same_parts(@floor.deck, old @floor.deck) }
  // An order doesn't move the line, the tugger or the clock, and can move a card only to the
  // runner.
  claim every method except [step, play_mishaps, suffer] {
    (tugger, was) = (@floor.tugger, old @floor.tugger)
    moves_only_to_runner(@floor.deck, old @floor.deck)
      and (@floor.line, @floor.now, @tally) == (old @floor.line, old @floor.now, old @tally)
      and (tugger.position, tugger.is_held) == (was.position, was.is_held)
  }
  // Only sending him does that, or uses a run. Following advice may, and says when.
  claim every method except [
    step,
    play_mishaps,
    suffer,
    send_runner,
    send_from_dock,
    follow,
    follow_all,
  ] { same_places(@floor.deck, old @floor.deck) }
  claim every method except [step, send_runner, send_from_dock, follow, follow_all] {
    @floor.runner == old @floor.runner
  }
  // No order causes a mishap, or puts one off.
  claim every method except [step, play_mishaps, suffer] {
    same_losses(@floor.deck, old @floor.deck)
      and (@events, @slipping, @hold_ups) == (old @events, old @slipping, old @hold_ups)
  }
  // Only orders issue a card or mark one. A step may give some, and says which.
  claim every pub method except [add_card, retire_card, replace_card, write_off, follow, step] {
    same_cards(@floor.deck, old @floor.deck)
  }
  claim every method except [set_automatic] { @is_automatic == old @is_automatic }
  // No part gets more cards, or bins, than its rack has room for.
  claim every method except [issue] {
    every part: Part {
      @floor.deck.room_taken(part) <= max(rack_room, (old @floor.deck).room_taken(part))
    }
  }
  // No order takes a part's last card.
  claim every method except [retire] {
    every part: Part {
      if (old @floor.deck).has_wanted_card(part) { @floor.deck.has_wanted_card(part) }
    }
  }

// Whether the console has the same to go on in both. Only where their loose cards are may differ.
pub spec fn Shift.looks_like(self, other: Shift) -> Bool {
  identical(self, Shift {
    ..other,
    floor: Floor { ..other.floor, deck: @floor.deck },
    slipping: @slipping,
  }) and same_bins(@floor.deck, other.floor.deck)
}

pub fn Shift.new(setup: Setup) -> Shift {
  claim every part: Part {
    result.floor.deck.has_wanted_card(part) and result.floor.deck.room_taken(part) <= rack_room
  }

  var floor = work_night_shift(setup)
  ledger = hand_over(edit floor.deck)
  Shift { floor, ledger, tally: Tally(floor), events: setup.events }
}

pub fn Shift.now(self) -> Int { @floor.now }

pub fn Shift.plan(self) -> read Plan { @floor.plan }

pub fn Shift.line(self) -> read Line { @floor.line }

pub fn Shift.tugger(self) -> read Tugger { @floor.tugger }

pub fn Shift.runner(self) -> read Runner { @floor.runner }

// The floor as it really is, lost cards and all. A claim in app.stet keeps this from the console.
pub fn Shift.true_floor(self) -> read Floor { @floor }

pub fn Shift.is_over(self) -> Bool { @now() >= shift_end }

// How long the tugger has been held up, in all, between then and now.
pub fn Shift.held_since(self, time: Int) -> Int { @hold_ups.seconds_between(time, @now()) }

pub fn Shift.need_for(self, part: Part) -> Need { need_for(part, @ledger, @floor.plan, @now()) }

pub fn Shift.dispatch_for(self, part: Part) -> Dispatch {
  dispatch_for(part, @ledger, @floor.runner, @now())
}

// A run comes first, if one is advised.
pub fn Shift.advice(self) -> List<Advice> {
  var advice = @card_advice().map(it => @weigh(it))
  if advise_run(@ledger, readings_from(@floor)) is some(run) { advice.insert(0, run) }
  advice
}

fn Shift.card_advice(self) -> List<Advice> { advise(@ledger, @floor.plan, @floor.tugger, @now()) }

// Holds back the spare cards that the forecast can't do without.
fn Shift.weigh(self, advice: Advice) -> Advice {
  :retire(part, spare) = advice else return advice
  :retire(part, most_to_retire(part, spare, @ledger, readings_from(@floor)))
}

pub fn Shift.forecast(self) -> Forecast { predict(@ledger, readings_from(@floor)) }

pub fn Shift.step(edit self) {
  // No card is issued or marked, unless she has asked for the advice to be followed and it says so.
  claim if old @is_automatic {
    is_advised(@floor.deck, old @floor.deck, (old self).advice())
  } else {
    same_cards(@floor.deck, old @floor.deck)
  }

  // Nor is the runner sent.
  claim @floor.runner == old @floor.runner or (old @is_automatic and (old self).advises_run())
  claim fills_for_cards(@floor.deck, old @floor.deck)

  // Only the line takes parts, apart from the forecast, which has cards of its own.
  claim never uses Deck.use_part except [Line.work, predict]

  // No card is dropped or found but by a mishap that was due.
  claim if (old self).has_no_mishap_at(@now()) { same_losses(@floor.deck, old @floor.deck) }

  // After a sweep, no card is lost until another drop is made.
  claim if (old self).is_swept() and (old self).has_no_drop_at(@now()) { @is_swept() }

  // The console learns from the tick's scans, the line and the tugger, and not from a card that's
  // dropped during it or was dropped before.
  claim if not (old self).is_over() and (old self).only_drops_at(@now()) {
    (@ledger, @journal) == watch((old self).after_own_orders(), @floor)
  }

  if @is_over() { return }
  if @is_automatic and @now() % minute == 0 { @follow_all() }

  @floor.step()
  hear(@floor.deck.take_scans(), edit @ledger, edit @journal)
  @play_mishaps()
  @tally.count(@floor)
  @journal.see_tick(@now(), @ledger, @floor.line, @floor.tugger)
}

spec fn Shift.advises_run(self) -> Bool { @advice().any(it => it is :send_runner(_, _, _)) }

spec fn Shift.has_no_mishap_at(self, time: Int) -> Bool {
  @slipping.is_empty() and every event in @events { event.time != time }
}

spec fn Shift.has_no_drop_at(self, time: Int) -> Bool {
  every event in @events { event.time != time or event.mishap is not :drop_card(_) }
}

// Whether no card is lost, and no drop is waiting for one.
spec fn Shift.is_swept(self) -> Bool {
  @slipping.is_empty() and every card in @floor.deck.cards { card.place != :lost }
}

// Whether all that's to go wrong at this time is that cards are dropped.
spec fn Shift.only_drops_at(self, time: Int) -> Bool {
  every event in @events { event.time != time or event.mishap is :drop_card(_) }
}

spec fn Shift.after_own_orders(self) -> Shift {
  var shift = self
  if @is_automatic and @now() % minute == 0 { shift.follow_all() }
  shift
}

// The ledger and the log after a tick in which nothing goes wrong. They get no sight of the cards.
spec fn watch(shift: Shift, later: Floor) -> (Ledger, Journal) {
  var floor = shift.floor, ledger = shift.ledger, journal = shift.journal
  floor.step()
  hear(floor.deck.scans, edit ledger, edit journal)
  journal.see_tick(later.now, ledger, later.line, later.tugger)
  (ledger, journal)
}

fn Shift.play_mishaps(edit self) {
  claim same_cards(@floor.deck, old @floor.deck)
  claim @floor.now == old @floor.now
  claim if (old self).has_no_mishap_at(@floor.now) { @floor.deck == old @floor.deck }
  spec stays_swept = (old self).is_swept() and (old self).has_no_drop_at(old @floor.now)
  claim if stays_swept { @is_swept() }
  claim if (old self).only_drops_at(@floor.now) {
    @ledger == old @ledger and @journal == old @journal
  }

  now = @now()
  for event in @events.filter(event => event.time == now) {
    invariant if stays_swept { @is_swept() }
    invariant if (old self).has_no_mishap_at(now) { identical(self, old self) }

    @suffer(event.mishap)
  }

  if @hold_ups.is_over(now) { @floor.tugger.release() }
  for part in replace(edit @slipping, []) { @suffer(:drop_card(part)) }
}

pub fn Shift.suffer(edit self, mishap: Mishap) {
  claim if mishap is :drop_card(_) { @looks_like(old self) }
  claim match mishap {
    :drop_card(part) => @slipping.has(part)
      or any card in old @floor.deck.cards { card.part == part and card.place.is_loose() }
    :hold_tugger(_) => @is_swept() == (old self).is_swept()
    :sweep => @is_swept()
  }

  now = @now()
  match mishap {
    :drop_card(part) => {
      is_lost = @floor.deck.lose(part, now)
      if not is_lost and not @slipping.has(part) { @slipping.push(part) }
    }
    :hold_tugger(minutes) => {
      @floor.tugger.hold()
      @journal.see_hold_up(now)
      @hold_ups.add(now, minutes * minute)
    }
    :sweep => {
      @slipping.clear()
      @floor.deck.sweep(now)
      hear(@floor.deck.take_scans(), edit @ledger, edit @journal)
    }
  }
}

// Hours that have passed can't be planned again.
pub fn Shift.replan(edit self, index: Int, mix: Mix) {
  claim every i, was in old @floor.plan.hours {
    @floor.plan.hours[i] == (if i == index and i >= hour_index(@now()) { mix } else { was })
  }

  if index >= hour_index(@now()) { @floor.plan.hours[index] = mix }
}

pub fn Shift.set_automatic(edit self, is_automatic: Bool) { @is_automatic = is_automatic }

pub fn Shift.set_carts(edit self, carts: Carts) { @floor.tugger.carts = carts }

pub fn Shift.add_card(edit self, part: Part) {
  claim if room_for(part, old @ledger) > 0 {
    @floor.deck.cards == old @floor.deck.cards + [Card(part, @floor.now)]
  } else {
    identical(self, old self)
  }

  proof room_is_known(@ledger, @floor.deck, part)
  if room_for(part, @ledger) > 0 { @issue(part) }
}

// The room that the console works out from its scans is the room that there really is.
proof fn room_is_known(ledger: Ledger, deck: Deck, part: Part) {
  require is_in_step(ledger, deck)

  claim room_for(part, ledger) == rack_room - deck.room_taken(part)
}

pub fn Shift.retire_card(edit self, part: Part) {
  claim match card_to_retire(part, old @ledger, old @floor.now) {
    some(card) => @floor.deck.cards == with_mark(old @floor.deck.cards, card)
    none => identical(self, old self)
  }

  claim identical(@ledger, after_retiring_one(old @ledger, part, @now()))

  if card_to_retire(part, @ledger, @now()) is some(card) { @retire(card) }
}

// The old card is retired, so that it can't call for a second refill if it turns up.
pub fn Shift.replace_card(edit self, card: CardId) {
  claim if not is_overdue((old @ledger).entries[card].last, old @floor.now) {
    identical(self, old self)
  }

  spec was = old @floor.deck.cards
  claim if (old @ledger).entries[card].is_suspect(old @floor.now) {
    @floor.deck.cards == with_mark(was, card) + [Card(was[card].part, @floor.now)]
  } else {
    identical(self, old self)
  }

  if not @ledger.entries[card].is_suspect(@now()) { return }
  @retire(card)
  @issue(@ledger.entries[card].last.part)
}

// Gives up on an overdue card without replacing it, as long as its part has another.
pub fn Shift.write_off(edit self, card: CardId) {
  spec known = (old @ledger).entries[card]
  spec others = (old @ledger).circulating(known.last.part, old @floor.now)
  claim if known.is_suspect(old @floor.now) and not others.is_empty() {
    @floor.deck.cards == with_mark(old @floor.deck.cards, card)
  } else {
    identical(self, old self)
  }

  claim if not is_overdue((old @ledger).entries[card].last, old @floor.now) {
    identical(self, old self)
  }

  entry = @ledger.entries[card]
  has_others = not @ledger.circulating(entry.last.part, @now()).is_empty()
  if entry.is_suspect(@now()) and has_others { @retire(card) }
}

pub fn Shift.send_runner(edit self, part: Part) {
  spec cards = old @floor.deck.cards
  claim match ((old self).dispatch_for(part), (old @floor.deck).next_to_fill(part)) {
    (:from_dock(card), _) => @floor.deck.cards[card].is_carried(cards[card], :runner, @floor.now)
      and runs_only_with(card, @floor, old @floor)
    (:from_shelves(_), some(card)) => @floor.deck.cards[card].is_picked(cards[card], @floor.now)
      and runs_only_with(card, @floor, old @floor)
    else => identical(self, old self)
  }

  // He never picks from the shelves while a bin of that part is on the dock, or without a card.
  claim every id, was in cards {
    if @floor.deck.cards[id].bins_filled != was.bins_filled {
      was.place == :store
        and not was.is_retiring
        and every other in cards { other.part != was.part or other.place != :dock }
    }
  }

  if @dispatch_for(part) is not :from_shelves(_) { return @send_from_dock(part) }

  // The card that the console names may have been dropped, so he goes by those that are there.
  @floor.send_runner_from_shelves(part)
  hear(@floor.deck.take_scans(), edit @ledger, edit @journal)
}

fn Shift.send_from_dock(edit self, part: Part) {
  claim if (old self).dispatch_for(part) is :from_dock(card) {
    @floor.deck.cards[card].is_carried((old @floor.deck.cards)[card], :runner, @floor.now)
      and runs_only_with(card, @floor, old @floor)
  } else {
    identical(self, old self)
  }

  :from_dock(card) = @dispatch_for(part) else return
  @floor.send_runner(card)
  hear(@floor.deck.take_scans(), edit @ledger, edit @journal)
}

// Whether one run has been used, and no card but this one has changed.
spec fn runs_only_with(card: CardId, now: Floor, was: Floor) -> Bool {
  now.runner.runs_used == was.runner.runs_used + 1
    and every id, other in was.deck.cards { id == card or now.deck.cards[id] == other }
}

pub fn Shift.follow(edit self, advice: Advice) {
  claim is_advised(@floor.deck, old @floor.deck, [advice])
  claim if advice is not :send_runner(_, _, _) {
    same_places(@floor.deck, old @floor.deck) and @floor.runner == old @floor.runner
  }

  // Retiring cards changes just what the console supposed when it tried that in its forecast.
  claim if advice is :retire(part, count) {
    identical(@ledger, after_retiring(old @ledger, part, count, @now()))
      and identical(readings_from(@floor), readings_from(old @floor))
  }

  match advice {
    :send_runner(part, _, _) => @send_from_dock(part)
    :replace(card) => @replace_card(card)
    :write_off(card) => @write_off(card)
    :hitch_cart => if Carts.of(@floor.tugger.carts + 1) is some(carts) { @set_carts(carts) }
    :add(part, count) => for _ in 0..count { @add_card(part) }
    :wait_for_room(_) => {}
    :retire(part, count) => for done in 0..count {
      invariant identical(@ledger, after_retiring(old @ledger, part, done, @now()))
      invariant every it: Part {
        @floor.deck.units_at_station(it) == (old @floor.deck).units_at_station(it)
      }

      @retire_card(part)

      // Without this step, the first invariant needs a long search.
      prove identical(@ledger, after_retiring(old @ledger, part, done + 1, old @floor.now))
    }
  }
}

fn Shift.follow_all(edit self) {
  claim is_advised(@floor.deck, old @floor.deck, (old self).advice())
  claim @floor.runner == old @floor.runner or (old self).advises_run()

  all = @advice()
  for done, advice in all {
    invariant is_advised(@floor.deck, old @floor.deck, all[..done])

    if @afresh(advice) is some(order) { @follow(order) }
  }
}

// What's left of some advice after the orders before it. Replacing one of a part's missing cards
// may be enough, and any order can change how many spare cards the forecast can do without.
fn Shift.afresh(self, advice: Advice) -> Advice? {
  match advice {
    :send_runner(_, _, _) => advice
    :retire(part, _) =>
      @weigh(try @card_advice().first_where(it => it is :retire(spare, _) and spare == part))
    else => if @card_advice().has(advice) { advice } else { none }
  }
}

fn Shift.issue(edit self, part: Part) {
  _ = @floor.deck.issue(part, @now())
  hear(@floor.deck.take_scans(), edit @ledger, edit @journal)
}

fn Shift.retire(edit self, card: CardId) {
  claim @floor.deck.cards == with_mark(old @floor.deck.cards, card)

  @floor.deck.retire(card)
  @ledger.note_retiring(card)
  @journal.see_mark(@now(), @ledger.entries[card])
}

// A card that's still wanted can't stay lost for over 22 minutes without being suspected. And one
// that's suspected either is lost, or really has waited that long with no bin.
pub proof fn suspects_match_the_floor(shift: Shift, id: CardId) {
  require id < shift.floor.deck.cards.size

  spec card = shift.floor.deck.cards[id]
  spec is_late = shift.floor.now - card.since > 22 * minute
  spec is_suspected = shift.ledger.suspects(shift.floor.now).has(shift.ledger.entries[id])
  claim if card.place == :lost and is_late and not card.is_retiring { is_suspected }
  claim if is_suspected { card.units == 0 and (card.place == :lost or is_late) }
}

// A run is advised only if it can be sent now. Following that advice sends the card that it names,
// and the forecast then has less stopped time, by as much as was promised.
pub proof fn advised_runs_help(shift: Shift, part: Part, card: CardId, saved: Int, sent: Shift) {
  require shift.advice().has(:send_runner(part, card, saved))
  require shift.after_sending(part) is some(it) and identical(it, sent)

  claim shift.dispatch_for(part) == :from_dock(card) and saved > 0
  claim if sent.forecast() returns after and shift.forecast() returns before {
    after.stopped_seconds + saved == before.stopped_seconds
  }

  // Sending him changes the ledger and the readings just as the console supposed when it tried it.
  prove shift.dispatch_for(part) == :from_dock(card)
  prove identical(sent.ledger, shift.ledger.with_scan(Scan {
    card,
    part,
    place: :runner,
    time: shift.now(),
  }))

  prove sent.floor.runner.last_run == some(Run { part, left_at: shift.now() })
  prove every it: Part {
    sent.floor.deck.units_at_station(it) == shift.floor.deck.units_at_station(it)
  }

  prove if readings_from(sent.floor) returns after and readings_from(shift.floor) returns before {
    identical(after, Readings { ..before, runner: sent.floor.runner })
  }
}

// Only the proof above calls this. To a proof, it's none if the order doesn't return.
fn Shift.after_sending(self, part: Part) -> Shift? {
  var shift = copy self
  shift.send_from_dock(part)
  shift
}

// Retiring the cards that the advice names never adds stopped time to the forecast. Nor does an
// order that the console gives for her, on the floor that its earlier orders have left.
pub proof fn advised_retiring_is_safe(
  shift: Shift,
  part: Part,
  count: Int,
  earlier: Advice,
  retired: Shift,
) {
  require shift.advice().has(:retire(part, count))
    or shift.afresh(earlier) == some(:retire(part, count))
  require shift.after_following(:retire(part, count)) is some(it) and identical(it, retired)

  claim if retired.forecast() returns after and shift.forecast() returns before {
    after.stopped_seconds <= before.stopped_seconds
  }
}

// Like `after_sending`, this is only for the proof above.
fn Shift.after_following(self, advice: Advice) -> Shift? {
  var shift = copy self
  shift.follow(advice)
  shift
}
