# Cards, Bins and the Tugger

This web page lets you supervise a simulated bicycle factory, where empty bins call for their own
refills. It shows how many cards each part needs, and how a card that has gone missing gets noticed.
Too few cards stop the line, and too many pile up stock. Your job is to keep both stops and stock
low for one shift, from 06:00 to 14:00.

## How the factory works

The line has five **stations**, and each fits one part from the bins on its **rack**. Every bin has
a **card**, which goes round this loop:

1. When the bin runs empty, its card goes in the station's **post**.
2. The **tugger**, a small train on a 20-minute round, collects the card.
3. It hands the card in at the **supermarket**, the factory's store. There a picker fills one bin
   for it from the **shelves**.
4. The full bin waits on the **dock** until the train has room for it, and then rides back to its
   rack.

A card is scanned at each step. The **console** watches those scans, makes a **forecast** of which
station will starve, and advises you. You can add cards, or **retire** them to take them out of the
loop. In an emergency, you can send the **runner** to carry one bin to its rack on foot.

## Playing a shift

The page is written in Stet, and has no server of its own. To start it, run this command with Node
22.15 or later installed, and open http://127.0.0.1:8080.

    stet run --watch

Choose one of the five shifts and press **Start**. Its eight hours take four minutes at normal
speed, or you can press **Skip 20 min** to go a round at a time. **How it works** explains the loop
and lists the keys.

- **The plan** along the top sets each hour's mix of bikes, which you can change.
- **The floor** shows every card. You can make trouble there, by dropping a card or blocking the
  tugger's aisle. You can also reveal the cards that are lost, and sweep them up. On a phone it
  scrolls sideways, so that the cards' names can be read.
- **A part's tile** has the cards that the part has and needs, the sum behind that, its measured
  round trip and its expected stock. Its buttons add a card, retire one or send the runner.
- **The console** advises you to add, retire, replace or write off cards, to hitch a cart to the
  train or to send the runner. With **Follow the advice for me** on, it does those things itself.
- **The charts** set your stopped minutes against your stock, beside those of seven **rivals**.
  These are other runs of the same shift. One always follows the console's advice, and six are left
  alone with different numbers of cards.
- **The table** lists every card by its last scan.

### An example

The page opens on The electric rush, at 06:00. Leave the clock paused, and do this:

| Press | What you then see |
|-|-|
| **Skip 20 min**, twice | At 06:40 the console warns "Panniers will starve at 07:01, in 21 min", and says "Card P14 may be lost". |
| **Replace P14** | The Panniers tile is back to 6 circulating. The new card is too late to prevent a short stop. |
| **Skip 20 min** | Electric bikes are an hour away, so it says "Motors: 3 cards short" and "Batteries: 2 cards short". |
| **Add 3**, **Add 2** and **Skip 20 min** | The new bins have filled the train, and it advises "Send the runner with P12". |
| **Send P12** | The warning gives way to "Every station is supplied for 90 min". |
| **Follow the advice for me**, then **Skip 20 min** until 14:00 | The report says "Leaner, but it cost you". You have 3 minutes stopped and 14.9 bins, and the console has 0 and 15.0. |

## What's proved and what's tested

A proved rule holds for every shift, whatever is done to it. A tested rule has been tried on fixed
cases, and often on random shifts too. This table is the summary, and the next section marks each
rule.

| This is proved | This is only tested |
|-|-|
| No bin is filled without a card. | The tugger collects and delivers, and keeps its timetable. |
| Every issued card is in exactly one place. | The picture draws each card once. |
| A retired card leaves only after its bin is emptied, and a part's last card can't be retired. | Each button gives the right order. |
| The train and the racks never overflow. | The console hitches a cart only when it should. |
| The console suspects a lost card only from overdue scans. | It says when a card may only be late. |
| After a sweep, no card is lost until another is dropped. | A drop that has to wait takes the next card, and no more. |
| The runner has one bin at most, and delivers it full in 4 minutes. | His button gives the right reason when it's off. |
| A part's need is the fewest cards that cover its use, for a given rate and round trip. | The console finds the right rate and trip, and the tile prints them. |
| An advised run can be sent, and takes stopped time off the forecast. | A run is advised when it should be, and it's the best one. |
| Advised retiring adds no stopped time to the forecast. | The forecast is what then happens, if nothing more goes wrong. |
| No control abandons a shift that's under way without asking. | The page can tell which shifts are under way. |

The score, the rivals, the log's words and all that the page shows are only tested too. It isn't
proved that the page never panics. It checks as it runs that a card is moved only from a place that
allows it, and that indexes and sums are in range.

## The rules

A rule with a ✓ is proved, or checked by the compiler. The others are only tested.

An *order* is something that you or the console do to a shift. A *mishap* is a dropped card, a
blocked aisle or a sweep for lost cards. A *tick* is the clock's ten-second step. A card is
*marked*, or *retiring*, from when you retire it, replace it or write it off, which gives it up
without a replacement. It's *circulating* if it's neither marked nor overdue.

### Cards and bins

- ✓ A card is in one place, and lost and retired count as places. Nothing removes a card, changes
  its part or winds back its counts.
- ✓ A card skips no place on the loop, but for two short cuts. The runner takes one straight to its
  rack, and one that's found goes straight to the supermarket, or leaves if it's marked.
- ✓ A card holds at most one bin, and there's no bin without a card. Every part that was picked for
  it is still in that bin, or was taken out by the line, which takes just what its bikes call for.
- ✓ A bin is filled only for an unmarked card that's waiting at the supermarket, and a card gets at
  most one in a tick. The tugger, the line and mishaps fill none.
- ✓ No order moves a card or fills a bin, except sending the runner.
- ✓ The bins aboard the train fit on its carts, and it never carries one past its station.
- The picker fills a bin every 20 seconds. Taking out a retired card costs no time.
- The line moves as one, so any starved station stops it.

### Adding and retiring cards

- ✓ Only an order issues a card or marks one. Once a shift has begun, such an order, or one to send
  the runner, can come only from a part's tile, the advice's buttons or the console following its
  advice.
- ✓ Adding issues one card of its part if the rack has room.
- A new card starts at the supermarket, where it's good for one bin.
- ✓ A rack has room for ten bins. Each part starts with one to ten cards, and never has more than
  ten bins.
- A retiring card's bin takes up room until it's empty, so a part can be short with no room for a
  card.
- ✓ Retiring marks one circulating card, unless it's the part's last. Each part always has a card
  that isn't marked. That card can still be lost, which leaves none circulating until one is added,
  replaced or found.
- ✓ Replacing or writing off does nothing unless its card is overdue. That card is marked, in case
  it turns up, and no other is. Replacing issues one of the same part.
- ✓ Marking a card changes nothing else about it, is never undone, and ends its refills. The card
  leaves as its last part is taken, or when it's next handled if it has no bin.
- ✓ A card that has left was marked and has no parts. It never changes again.

### Trouble

These rules also go for a shift's own mishaps, and for each rival by where its own cards are.

- ✓ A card is dropped or found only by a mishap, and only a card with no bin can be dropped.
- ✓ A drop that finds none of its part's cards without a bin waits, unseen. At most one waits for
  each part, so pressing again adds nothing.
- A waiting drop takes the part's next card that has no bin, and no more.
- ✓ A sweep finds every lost card, and calls off every waiting drop. No card is then lost until you
  or the shift's own script make another drop.

### Missing cards

- ✓ A card is overdue if it was last scanned with no bin, over 22 minutes ago. The console suspects
  just the overdue cards that aren't marked, and only an overdue card is advised for replacing or
  writing off. Its counts of circulating, overdue and missing cards go by the same deadline, as does
  "Overdue" in the table.
- ✓ The console has the true place of each card that isn't lost. So an unmarked card that's lost is
  suspected once it has been gone for over 22 minutes, if not sooner.
- ✓ Dropping a card makes no scan. It doesn't change the log, the score, any part's need, the
  advice, its wording, the forecast or what the runner's buttons offer.
- ✓ As time passes, the console's record of the cards and its log go only by the scans, the line,
  the tugger and its own orders. The proof leaves out a tick in which the shift's own script blocks
  the aisle or sweeps.
- ✓ No part of the page but the picture of the floor can look at the real cards.
- A blocked aisle makes cards overdue that aren't lost. The console says that one may only be late
  until the tugger has driven for 22 minutes since its scan. So it says that of every suspect that
  isn't lost.

### How many cards a part needs

- ✓ A part needs the fewest cards that cover its use during a round trip, and one for the open bin.
  That's what its tile's sum comes to, with the trip in whole minutes. Finding the rate and the
  trip, and printing them, are only tested.
- A round trip runs from a bin being emptied to its card being back on the rack. The table shows
  each card's last one. A trip isn't *ordinary* if its card fell overdue or the runner finished it,
  and then it counts towards neither the tile's round trip nor the need.
- The console plans for the slowest of a part's last four ordinary trips, rounded up to whole
  minutes and kept between 40 and 60.

### The runner

- ✓ He can be sent only if the shift isn't over, one of its six runs is left, and 8 minutes have
  passed since he last set off.
- ✓ He takes the part's bin that has been on the dock longest, even if its card is retiring.
- ✓ Only if the part has no bin on the dock does he pick one from the shelves, when its button
  offers that. He fills it for the unmarked card that has really waited longest at the supermarket,
  and a tie goes to the lower number. Only a tile's button sends him there, so no advice or rival
  does.
- He goes ahead of the picker, who loses no turn. The button and the log say that the bin is from
  the shelves, and the button names the card that he takes, unless the one that it names is lost.
- ✓ Each sending uses one run. If he can't be sent, or has neither a bin to take nor a card to fill,
  the order changes nothing.
- A button that's off gives the first of these reasons that applies, going by the scans: the shift
  is over, no run is left, he's out, or there's no bin or card.
- ✓ He has at most one bin, and collects or moves no other card. The bin reaches its own rack
  exactly 4 minutes later, as full as it left, even if the aisle is blocked. Its card is never
  dropped or suspected on the way.
- His bin takes up its room on the rack from the start, and the line can use it the moment it
  arrives.

### The forecast

- The forecast looks 90 minutes ahead. Besides scans, it reads the plan, the line, the tugger, the
  runner and the parts at each station. It includes a run that's under way, and supposes no others.
- It's exactly what then happens, if the aisle is clear, no order is given, nothing more goes wrong
  and the overdue cards are just those that are lost. Giving up an overdue card doesn't change it.
- Beside a warning or a stop, it gives the minutes for which the line will stand still, rounded up
  like the score.

### The advice

- ✓ Advice to add or retire cards never overshoots the need that it's given. That it's given the
  right counts is only tested.
- ✓ The console has nothing to advise only if no card is suspected, and each part has just the cards
  that it's reckoned to need.
- When the line is stopped, or will stop within 20 minutes, the console tries a run for each part
  that this stop is for. It advises the one that saves the most stopped seconds, if any does, and a
  tie goes to the earlier station. That advice comes first.
- ✓ An advised run can be sent from the dock now, takes the card that's named, and takes just as
  many stopped seconds off the forecast as the advice counted.
- ✓ Retiring the cards that a piece of advice names adds no stopped seconds to the forecast.
- Of a part's cards beyond its need, the console advises retiring the largest such number. The
  search for that number is proved, but that it weighs all the spare cards is only tested. Each part
  is judged by itself, on the floor as it stands, so taking one piece of advice can change the next.
- Where it holds cards back, it says how many and why, and there's no button if none can go. A
  tile's − is your own call, and isn't checked against the forecast.

### Following the advice

- ✓ The console never issues a card, marks one or sends the runner by itself, unless **Follow the
  advice for me** is on. Then it touches only the cards and parts that its advice names, issues no
  more cards in all than are advised, and sends the runner only if a run is advised.
- The rival that follows the console plays with that switch on.
- The console acts on each whole minute, and sends the runner before its other orders. It issues no
  card beyond a part's need.
- It works out how many cards to retire again at each order, after the orders before it. So it may
  retire more or fewer than were shown as the minute began, even of a part whose cards were all
  being kept.
- ✓ A number that it works out like that adds no stopped seconds to the forecast either.

### The score and the page

- Stock on the floor is the bins that hold parts, at the stations, on the dock, on the train and
  with the runner.
- Each rival meets your plan and your trouble, and has the shift that you'd have had with its cards.
  The six that are left alone never send the runner.
- The report at 14:00 says whether you beat the console's rival. It gives the runs used, but its
  verdict goes by stops and stock alone. Its tip fits the count that you lost on, so a loss on stock
  alone points to retiring spare cards.
- ✓ The page asks before it abandons a shift that's under way. That it can tell which those are is
  only tested.
- The console's height doesn't change with what it says, and advice that doesn't fit scrolls. So at
  any width from 390 pixels, the tiles' buttons, the cart buttons and its switch stay put.

## Limits

- Stet's pages are experimental, and this one has been tried only in Chromium.
- Nothing is saved, so a reload or a closed tab loses the shift without a warning.
- The console doesn't know when a blocked aisle will clear. The forecast supposes that it clears
  now, and says so.
- The forecast doesn't show a loss until the card is overdue. It and the advice then treat the card
  as lost, so one that's just waiting for the tugger can be replaced.
- The forecast runs on past 14:00, since the next shift inherits the floor, and any bin that the
  runner still has. So late in a shift, the minutes that it expects to lose, and those that a run
  would save, can include some that the score never counts.
- The advice is good but can be beaten, since it ignores the room that new bins take on the train.
  An advised run may gain less than it promised, or nothing. The line can still stop for want of a
  retired card, after the forecast's 90 minutes or if more goes wrong.
- "Nothing to advise" can stand under a warning, since the line may stop even when each part has the
  cards that it needs.
- With no bin on the dock, the runner can't go unless one of the part's cards is at the supermarket.
  You can add a card and send him at once, if the rack has room.
- His button goes by the scans, so it offers a card that was dropped at the supermarket until that's
  overdue. He takes the part's next one instead, and if there's none the press does nothing. Either
  way, you learn of the loss sooner than the console does.
- No shift starts with more than ten cards of a part. So the rival with four extra of each has only
  three extra for batteries, when **Surprise me** opens on the Fleet mix.
- A card that you only retired is listed in the table as "Written off" while it's late.
- A much wider font overflows the narrowest tiles, whose lines don't wrap.

## The code

These commands prove the claims and run the tests. The tests need Chromium as well as Node.

    stet prove --thorough
    stet test --thorough --scripts

All the code is in site/src. Only session.stet, app.stet and views/ have vars or views.

| What | Where |
|-|-|
| The floor | `card`, `deck`, `line`, `tugger`, `runner`, `floor`, with `product`, `plan` and `clock` |
| What the console knows | `scan`, `hearing`, `ledger`, `trip`, `journal`, `need`, `forecast`, `dispatch` |
| What it advises | `advice`, `spares`, `runner_advice`, `wording` |
| A shift | `shift` and its parts in `shift/`, with `scenario`, `night_shift`, `hold_ups`, `waiting_drops`, `tally` and `rivals` |
| Only for claims | `changes`, which names the ways in which a deck may change |
| The page | `session`, `app`, `views/` |

Some things are written twice on purpose. A claim has a plain number, such as 22 minutes, where the
code has a constant. Spec functions and the tests' slow models are kept apart from the code that
they check, however alike they look. If those were shared, one slip would change both the code and
its check.

The page uses Stet's look, icons, data table, dialogs, menus, tooltips and shortcuts. It leaves out
toasts, since the advice and the log have to stay put while the clock runs, and tabs, since the
charts and the table all fit on one page. It leaves out extra/zoomable too, whose frame keeps the
shape of the whole picture unless it's given a height, and has to be zoomed and dragged both ways.
On a phone the floor only needs to be wider, and to scroll as the plan above it does. Stet has no
part for charts here, so those are plain SVG.
