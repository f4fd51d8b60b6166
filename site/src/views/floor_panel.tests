import test_tabs { BrowserTab, css, open_tab, role, wait }
import ../clock { at }
import ../helpers { run_until }
import ../scan { card_name }
import ../scenario { Scenario }
import ../shift { Shift }
import ./helpers as page_helpers { make_trouble, open_crowded_dock, play_until, skip_rounds }

with test_tabs

test "the census counts each card once, where the picture shows it" {
  tab = open_tab("/")
  expect tab.texts(css(".census > *")) == [
    "19 cards issued", "4 in the post", "3 with the driver", "4 on the train", "8 at the station",
  ]
  expect tab.texts(css(".token[data-place=post]")) == ["B11", "P14", "P15", "C19"]
  expect tab.count(css(".token[data-place=pouch]")) == 3
  expect tab.count(css(".token[data-place=train] .bin")) == 4
  expect tab.count(css(".token[data-place=rack] .bin")) == 8
}

test "the census counts the runner's card, and still adds up" {
  tab = open_crowded_dock()
  tab.click("Send the runner for Panniers")
  counts = tab.texts(css(".census span"))
  expect counts.has("1 with the runner") and tab.texts(css(".census b")) == ["25 cards issued"]
  expect counts.sum(count => count.cut(' ').0.to_int() else panic("no number")) == 25
}

test "the runner is drawn walking out with his bin, and back without it" {
  tab = open_crowded_dock()
  at_home = tab.attribute(css(".walker"), "transform")
  tab.click("Send the runner for Panniers")
  play_until(tab, "07:22")
  expect tab.attribute(css(".walker"), "transform")?.ends_with(" 270.0) scale(1 1)") == true
  expect tab.count(css(".token.part-panniers[data-place=runner] .bin")) == 1
  play_until(tab, "07:26")
  expect tab.attribute(css(".walker"), "transform")?.ends_with(" 270.0) scale(-1 1)") == true
  expect tab.count(css(".token[data-place=runner]")) == 0
  play_until(tab, "07:28")
  expect tab.attribute(css(".walker"), "transform") == at_home
}

test "a dropped card vanishes, and the console learns of it only when its scan is overdue" {
  tab = open_tab("/")
  tab.type("Shift", "The fleet order")
  (census, cards) = (tab.texts(css(".census > *")), tab.count(css(".token")))
  make_trouble(tab, "Drop a Wheels card")
  expect tab.count(css(".token")) == cards - 1
  tab.click("Reveal lost cards")
  expect tab.count(css(".token.part-wheels[data-place=lost]")) == 1
  expect tab.texts(css(".census > *")) == census and tab.count(css(".advice .missing")) == 0

  skip_rounds(tab, 2)
  expect tab.is_visible("1 missing") and tab.count(css(".advice .missing")) == 1
  make_trouble(tab, "Sweep up the lost cards")
  expect not tab.is_visible("1 missing") and tab.count(css(".advice .missing")) == 0
}

test "the menu says that a drop may wait, in the same words whether or not one does" {
  tab = open_tab("/")
  tab.click("Make trouble")
  words = tab.texts(role(:menu))
  expect tab.has_text(role(:menu), "a drop may wait")

  // C19 is in the post, so the first drop loses it, and the second waits.
  for _ in 0..2 {
    tab.click("Drop a Crates card")
    tab.click("Make trouble")
    expect tab.texts(role(:menu)) == words
  }
}

test "a blocked aisle makes cards overdue that aren't lost, and the console says why" {
  tab = open_tab("/")
  tab.type("Shift", "Just in case")
  tab.click("Reveal lost cards")
  make_trouble(tab, "Block the aisle for 15 min")
  expect tab.is_visible("Held up in the aisle") and tab.count(css(".barrier")) == 1
  tab.click("Skip 20 min")
  expect tab.count(css(".barrier")) == 0
  expect tab.has_text(css(".advice"), "The tugger was held up, so it may only be late.")
  expect tab.count(css(".token[data-place=lost]")) == 0
}

// All the words and figures on the page, apart from those in the picture of the floor.
fn beside_the_picture(tab: BrowserTab) -> List<Text> {
  tab.texts(css("main > :not(.desk), .desk > :not(.floor), .floor > :not(.scroller)"))
}

// Plays ten minutes with the aisle blocked, so that no loose card is due to be scanned.
fn screens_after_dropping(tab: BrowserTab, parts: [Part]) -> List<List<Text>> {
  for trouble in ["Block the aisle for 15 min"] + parts.map(part => "Drop a {part.label} card") {
    make_trouble(tab, trouble)
  }

  at_once = beside_the_picture(tab)
  tab.click("Start")
  wait(5.1s)
  tab.click("Pause")
  expect tab.texts(css("time")) == ["06:10"]
  [at_once, beside_the_picture(tab)]
}

test "outside the picture, the page reads the same whether or not cards have been dropped" {
  set_time_limit(120s)
  tab = open_tab("/")
  tab.set_frame_rate(4)
  tab.type("Shift", "Just in case")
  tab.click("Reveal lost cards")
  kept = screens_after_dropping(tab, [])
  expect tab.count(css(".token[data-place=lost]")) == 0
  tab.click("Start over")
  tab.click("Abandon it")
  dropped = screens_after_dropping(tab, Part.all)
  expect tab.count(css(".token[data-place=lost]")) == 5
  expect kept[0].any(text => text.contains("Every card, by its scans"))
  expect dropped == kept
}

test "the picture draws each card once and in its place, with a bin just if it has one" {
  tab = open_tab("/")
  tab.type("Shift", "The fleet order")
  tab.click("Reveal lost cards")
  tab.click("Remove a cart")
  make_trouble(tab, "Drop a Wheels card")
  skip_rounds(tab, 3)
  tab.click("Add a Crates card")
  tab.click("Send the runner for Crates")

  var shift = Shift(Scenario.fleet.setup(0))
  shift.set_carts(3)
  shift.suffer(:drop_card(:wheels))
  run_until(edit shift, at(7, 0))
  shift.add_card(:crates)
  shift.send_runner(:crates)
  deck = shift.true_floor().deck
  for place in Place.all.filter(place => place != :retired) {
    names = deck.queue(place).map(id => card_name(id, deck.cards[id].part))
    expect not names.is_empty()
    expect tab.texts(css(".token[data-place={place.name}]")).sorted() == names.sorted()
    bins = tab.count(css(".token[data-place={place.name}] .bin"))
    expect bins == (if place is :dock | :train | :runner | :rack { names.size } else { 0 })
  }
}

test "on a phone the cards' names are readable, and the floor scrolls but the page doesn't" {
  tab = open_tab("/")
  (width, height) = each((320, 640), (390, 800), (844, 390))
  tab.resize(width, height)

  // A name is 9 units high, on a ticket of 12.
  expect tab.bounding_boxes(css(".token .ticket")).all(box => box.height * 9.0 / 12.0 >= 11.0)
  expect tab.overflows_horizontally(css(".scroller"))
  expect not tab.overflows_horizontally(css("html"))

  tab.scroll_by(css(".scroller"), 2000.0, 0.0)
  last_station = tab.bounding_box(css(".station.part-crates"))
  expect 0.0 < last_station.x and last_station.x + last_station.width < F64(width)
}

test "on a wider screen the whole floor shows at once" {
  tab = open_tab("/")
  tab.resize(each(800, 1280), 800)
  expect not tab.overflows_horizontally(css(".scroller"))
}
