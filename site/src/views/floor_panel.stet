// The picture of the floor, with a count of its cards and ways to make trouble for them.
import icons { Icon }
import widgets/menus
import ../product { Part }
import ../scan { Place }
import ../session
import ./picture { Picture }

const hold_minutes = 15
const reveal_tip = "The console can't see them, even while you can"

pub view FloorPanel() {
  var shows_lost = false

  <section class="panel floor" aria-label="Floor">
    <div class="scroller"><div><TrueFloor shows_lost={@shows_lost}/></div></div>
    <footer>
      <Census/>
      <label data-tip={reveal_tip}>
        <input type="checkbox" role="switch" data-tip={reveal_tip} checked={edit @shows_lost}/>
        "Reveal lost cards"
      </label>
      <TroubleMenu/>
    </footer>
  </section>
}

view TrueFloor(shows_lost: Bool) {
  <Picture floor={session.shift.true_floor()} lag={session.lag} shows_lost={shows_lost}/>
}

view Census() {
  ledger = session.shift.ledger

  <p class="census">
    <b>"{ledger.entries.size} cards issued"</b>
    for place in Place.all {
      count = ledger.count_in(place, session.shift.now())
      if count == 0 { continue }
      <span class.danger={place == :lost}>"{count} {place.label.lower_ascii()}"</span>
    }
  </p>
}

view TroubleMenu() {
  <menus.Menu class="small" disabled={session.shift.is_over()}>
    view label() { <Icon name={icons.zap}/>"Make trouble" }
    for part in Part.all {
      <menus.MenuItem aria-describedby="drop-note" on.click={session.cause(:drop_card(part))}>
        "Drop a {part.label} card"
      </menus.MenuItem>
    }

    // These words never change, or they would give away where the cards really are.
    <p id="drop-note" class="drop-note" role="none">
      "Only a card with no bin can be dropped, so a drop may wait for the next one. At most one "
      "waits for each part, and a sweep calls them all off."
    </p>
    <hr/>
    <menus.MenuItem on.click={session.cause(:hold_tugger(hold_minutes))}>
      "Block the aisle for {hold_minutes} min"
    </menus.MenuItem>
    <menus.MenuItem on.click={session.cause(:sweep)}>"Sweep up the lost cards"</menus.MenuItem>
  </menus.Menu>
}
