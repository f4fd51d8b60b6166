// One kanban card, and every move that it can make. A bin has no record of its own: its parts are
// a field of the card that it was filled for.
import ./product { Part }
import ./scan { Place, Scan }

pub type Card {
  pub readonly part: Part,
  pub readonly place: Place,
  pub readonly since: Int,
  // How many parts are in its bin.
  pub readonly units: Int = 0,
  pub readonly is_retiring: Bool = false,
  pub readonly bins_filled: Int = 0,
  pub readonly units_used: Int = 0,
}
  // Parts only travel in a bin that has its card, and a card has at most one bin.
  claim if @place.has_bin() { 1 <= @units <= @part.bin_size } else { @units == 0 }
  // A bin is full until it reaches its station.
  claim if @place is :dock | :train | :runner { @units == @part.bin_size }
  // Every part that was picked for it is still in its bin, or went into a bike. So it was never
  // refilled, and never retired, before its last bin was used up.
  claim @bins_filled * @part.bin_size == @units + @units_used
  // It leaves only if someone retired it, and never with parts in its bin.
  claim if @place == :retired { @is_retiring and @units == 0 }
  claim every method { @follows(old self) }
  // It comes to the runner only from the dock or the supermarket, and leaves him only for its rack,
  // with all its parts.
  claim every method {
    (if @place == :runner { old @place is :store | :dock | :runner })
      and (if old @place == :runner { @place is :runner | :rack and @units == old @units })
  }

// Whether this could be the same card, later on. Its counts never go back, and a mark for
// retirement is never taken off and ends its refills. Once it has left, it stays exactly as it
// left.
pub spec fn Card.follows(self, was: Card) -> Bool {
  @part == was.part
    and @bins_filled >= was.bins_filled
    and @units_used >= was.units_used
    and (if was.is_retiring { @is_retiring and @bins_filled == was.bins_filled })
    and (if was.place == :retired { self == was })
}

// What a lost card becomes when it's found. Nothing else about it changes.
pub spec fn Card.is_found(self, was: Card, now: Int) -> Bool {
  identical(self, Card {
    ..was,
    place: if was.is_retiring { :retired } else { :store },
    since: now,
  })
}

// Whether this scan could be its last. That says where it is and when it got there, unless it has
// been dropped since.
pub spec fn Card.fits(self, scan: Scan) -> Bool {
  if @place == :lost {
    scan.part == @part and scan.place.is_loose() and scan.time <= @since
  } else {
    scan.part == @part and scan.place == @place and scan.time == @since
  }
}

// A new card is printed at the supermarket, where it's good for one bin.
pub fn Card.new(part: Part, now: Int) -> Card { Card { part, place: :store, since: now } }

// Whether the tugger or the picker can move it on. One at a station moves when its bin runs out.
pub fn Card.can_move(self) -> Bool { @place is :post | :pouch | :store | :dock | :train }

// Whether it's waiting at the supermarket for a bin. A retiring card gets none.
pub fn Card.is_to_fill(self) -> Bool { @place == :store and not @is_retiring }

// Moves it to the next place on the loop. A retiring card that has no bin is taken out instead.
pub fn Card.move_on(edit self, now: Int) {
  require @can_move()

  // A bin is filled only for a card that's waiting at the supermarket, and isn't retiring.
  spec is_refill = old @place == :store and not old @is_retiring
  claim @bins_filled == old @bins_filled + (if is_refill { 1 } else { 0 })
  claim (@place == :retired) == (old @is_retiring and old @units == 0)
  claim @place != :lost and @units_used == old @units_used

  // It skips no place, so it can't come back for a refill without its bin being used.
  claim @place == :retired or Int(@place) == Int(old @place) + 1

  @since = now
  if @is_retiring and @place.is_loose() {
    @place = :retired
    return
  }

  match @place {
    :post => @place = :pouch
    :pouch => @place = :store
    :store => {
      @place = :dock
      @units = @part.bin_size
      @bins_filled += 1
    }
    :dock => @place = :train
    else => @place = :rack
  }
}

pub spec fn Card.moved_on(self, now: Int) -> Card {
  var card = self
  if card.can_move() { card.move_on(now) }
  card
}

// Whether this is the same card on the same bin, and has just been brought to the given place.
pub spec fn Card.is_carried(self, was: Card, place: Place, now: Int) -> Bool {
  identical(self, Card { ..was, place, since: now })
}

pub fn Card.give_to_runner(edit self, now: Int) {
  require @place == :dock
  claim @is_carried(old self, :runner, now)

  @place = :runner
  @since = now
}

// Whether it was waiting for a bin, and the runner has just picked it one full one.
pub spec fn Card.is_picked(self, was: Card, now: Int) -> Bool {
  was.place == :store and not was.is_retiring and identical(self, Card {
    ..was,
    place: :runner,
    since: now,
    units: was.part.bin_size,
    bins_filled: was.bins_filled + 1,
  })
}

pub fn Card.pick_for_runner(edit self, now: Int) {
  require @is_to_fill()
  claim @is_picked(old self, now)

  @place = :runner
  @since = now
  @units = @part.bin_size
  @bins_filled += 1
}

pub fn Card.take_from_runner(edit self, now: Int) {
  require @place == :runner
  claim @is_carried(old self, :rack, now)

  @place = :rack
  @since = now
}

// Takes one part out of its bin. The last one releases the card, or lets a retiring one leave.
pub fn Card.use_part(edit self, now: Int) {
  require @place == :rack
  claim @units == old @units - 1 and @bins_filled == old @bins_filled
  claim @place == (if @units > 0 { Place.rack } else if @is_retiring { :retired } else { :post })

  @units -= 1
  @units_used += 1
  if @units == 0 {
    @place = if @is_retiring { :retired } else { :post }
    @since = now
  }
}

pub spec fn Card.marked(self) -> Card { Card { ..self, is_retiring: true } }

// This only marks the card, which carries on until it's next handled without a bin.
pub fn Card.retire(edit self) {
  claim identical(self, (old self).marked())

  @is_retiring = true
}

pub fn Card.lose(edit self, now: Int) {
  require @place.is_loose()
  claim identical(self, Card { ..old self, place: :lost, since: now })

  @place = :lost
  @since = now
}

// Whoever finds a card hands it in at the supermarket.
pub fn Card.hand_in(edit self, now: Int) {
  require @place == :lost
  claim @is_found(old self, now)

  @place = if @is_retiring { :retired } else { :store }
  @since = now
}
