# Cards, Bins and the Tugger

A supervisor's console for a simulated bicycle factory, where empty bins call for their own refills.
Each emptied bin releases a card. A small train collects it on a 20-minute round, and brings back
one full bin. Too few cards stop the line, and too many pile up stock.

It's a web page with no server, written in Stet. Stet's pages are experimental, and this one has
been tried only in Chromium.

    stet run --watch                    # serves it at http://127.0.0.1:8080
    stet prove --thorough               # proves the claims
    stet test --thorough --scripts      # needs Node 22.15 or later, and Chromium

## Limits

- Nothing is saved, so a reload or a closed tab loses the shift without a warning.
- The console doesn't know when a blocked aisle will clear. The forecast supposes that it clears
  now, and says so.
- The forecast looks 90 minutes ahead even past 14:00, since the next shift inherits the floor. So
  late in a shift, the minutes that it expects to lose, and those that a run would save, can include
  some that the score never counts. A bin that the runner still has at 14:00 is inherited too.
- The advice and the forecast treat a card that may only be late as lost, so it can be replaced
  while it's just waiting for the tugger.
- The "+4" rival has only three extra cards for batteries when a surprise opens on the Fleet mix,
  since the rack holds ten.
- The runner doesn't pick without a waiting card, since no bin is filled without one. So an empty dock
  stops him unless one of the part's cards is at the supermarket. She can add a card and send him at
  once, if the rack has room.
- His button goes by the scans, so it still offers a card that was dropped at the supermarket, until
  that's overdue. He takes the part's next one instead, and if there's none the press does nothing.

## Using it

Choose one of five shifts and press **Start**. Eight hours take four minutes at normal speed.

- **The floor** shows every card. You can make trouble there, and reveal the cards that are lost.
  On a phone it scrolls sideways, so that their names can be read.
- **A part's tile** has the cards that it has and needs, the sum behind that, its measured round
  trip and its expected stock. The buttons add a card, retire one or send the runner.
- **The console** says which station will starve and when, and advises you to add, retire, replace
  or write off cards, to hitch a cart or to send the runner. It can follow its own advice.
  Its height doesn't change with what it says, and advice that doesn't fit scrolls. So at any width from
  390 pixels, the tiles' buttons, the cart buttons and its switch stay put.
- **The plan** along the top sets each hour's mix of bikes, which you can change.
- **The charts** set your stopped minutes against your stock. Seven other runs of the same shift go
  on beside yours, and meet the same trouble. The report at 14:00 says whether you beat the console.
  If you lost on stock alone, its tip says so, and points to retiring spare cards.

**How it works** explains the loop and lists the keys. The page asks before it abandons a shift
that's under way. It's proved that no control skips that question, and only tested that it can tell
which shifts are under way.

## Spare cards

- Of a part's cards beyond its need, the console advises retiring the largest number that adds no
  stopped seconds to its forecast. Each part is judged by itself, on the floor as it stands, so taking
  one piece of advice can change the next.
- Where it holds cards back, it says how many and why. There's no button if none can go.
- **Follow the advice for me** and the console's rival work that number out again at each order, after
  the orders before it. So they may retire more or fewer than was shown as the minute began, even of a
  part whose cards were all being kept.
- A tile's − is her own call, and isn't checked against the forecast.

## Making trouble

- Only a card with no bin can be dropped. A drop that finds none of its part's cards without a bin
  waits, unseen, and takes the next one. At most one drop waits for each part, so pressing again adds
  nothing.
- A sweep finds every lost card, and calls off every drop that's waiting.
- The same goes for a shift's own mishaps, and for each rival, by where its own cards are.

## The runner

- A tile's button sends him with that part's bin that has been on the dock longest, even if its card
  is retiring. It's on its rack exactly 4 minutes later, and the line can use it at that moment. He
  can be sent again exactly 8 minutes after he set off.
- If the part has no bin on the dock, he picks one from the shelves, for its card that has waited
  longest at the supermarket. A tie goes to the lower number, and a retiring card gets no bin. He
  goes ahead of the picker, who loses no turn. The button and the log say that it's from the shelves,
  and the rest is a run like any other.
- He collects no cards, and a blocked aisle doesn't delay him.
- He has six runs a shift. The order changes nothing if the shift is over, no run is left, he's out,
  or the part has neither a bin on the dock nor a card to fill. The button gives the first of those
  reasons that applies, going by the scans.
- His bin is stock on the floor, and takes up its room on the rack. Its card can't be dropped or be
  overdue. A round trip that he finished is in the table of cards, but isn't an ordinary trip, so it
  counts towards neither a tile's round trip nor a part's need.
- The forecast includes a run that's under way, and supposes no others. Beside a warning or a stop,
  it gives the minutes of the next 90 for which the line will stand still, rounded up like the score.
- When the line is stopped, or will stop within 20 minutes, the console tries a run for each part
  that this stop is for. It advises the one that saves the most stopped seconds, if any does, and a
  tie goes to the earlier station. That advice comes first.
- **Follow the advice for me** and the console's rival act on each whole minute, and send him before
  their other orders. The hands-off rivals never send him.
- Only she has him pick from the shelves. A run is advised, and advice is followed, only for a bin on
  the dock.
- The report gives the runs used, but its verdict goes by stops and stock alone.

## The rules that it keeps

Here an *order* is something that you or the console do to a shift, and a *mishap* is a dropped card,
a blocked aisle or a sweep for lost cards. A *tick* is the clock's ten-second step. A card is *marked*,
or *retiring*, from when you retire it, replace it or write it off.

**No bin is filled without a card.** A bin's parts are a field of its card, so there's no other
kind of bin. It's proved that:

- A card holds at most one bin. Every part picked for it is still in that bin, or was taken out at
  its station.
- A move along the loop skips no place. There are two short cuts: the runner takes a card straight to
  its rack, and a lost card that's found goes straight to the supermarket, or leaves if it's marked.
- In a tick, a card gets at most one bin, and only if it was waiting at the supermarket and isn't
  retiring. The tugger, the line and mishaps fill none.
- The only order that fills a bin is her sending the runner. That fills at most one, for a card that's
  really waiting at the supermarket and isn't retiring.
- Only the line takes parts out, and it takes just what its bikes call for.

**Every issued card is in exactly one place.** A card has one `place`, and lost and retired are
places too. It's proved that:

- Nothing that's done to a shift removes a card, changes its part or winds back its counts.
- No order but sending the runner moves a card, and a card is dropped or found only by a mishap.
- Only an order issues a card or marks one for retirement. Adding issues one card of its part if
  there's room, and retiring marks one that's circulating, unless it's the last. Replacing or
  writing off marks just the card that's named, and replacing issues one of the same part.
- The console never issues a card, marks one or sends the runner by itself, unless **Follow the
  advice for me** is on. Then it touches only the cards and parts that its advice names, issues no
  more cards in all than are advised, and sends the runner only if a run is advised.

The compiler checks that, once a shift has begun, only a part's tile, the advice's buttons and the
shift's own tick can issue or mark a card, or send the runner. It's only tested that each button
gives the right order, and that the console hitches a cart only when it should.

**A retired card leaves only after its bin is emptied.** It's proved that:

- A card that has left was marked for retirement and has no parts. It never changes again.
- Marking a card changes nothing else about it, is never undone, and ends its refills.
- It leaves as its last part is taken. One that's between bins leaves when it's next handled.

**The console suspects a lost card only from overdue scans.** It's proved that:

- The suspects are exactly the cards, other than those marked for retirement, that were last scanned
  between bins, over 22 minutes ago. The counts of circulating, overdue and missing cards go by the
  same deadline, and so does "Overdue" in the table.
- The console always has the true place of each card that isn't lost. So a lost card that isn't
  marked is suspected once it has been gone for over 22 minutes, if not sooner.
- Dropping a card makes no scan, and leaves the log, the score, each part's need, the advice, its
  wording, the forecast and what the runner's buttons offer as they were.
- As time passes, the console's record of the cards and its log go only by the scans, the line, the
  tugger and its own orders. This leaves out a tick in which the shift's own script blocks the aisle
  or sweeps.
- Only overdue cards are advised for replacing or writing off, and those orders do nothing if their
  card isn't overdue.

The compiler checks that no part of the page but the picture of the floor can look at the real cards.
You can still learn of a loss sooner than the console does, by sending the runner for a card that was
dropped at the supermarket: he takes another, or doesn't go. The log's words, and what an order writes
there, are only tested.

**After a sweep, no card is lost until another drop is made.** It's proved that:

- A sweep leaves no card lost and no drop waiting. It stays so through any order, blocked aisle or
  tick, until she or the shift's own script makes a drop.
- A drop that finds no card without a bin waits, and at most one waits for each part.

It's only tested that a waiting drop takes the next card, and no more.

**The runner never has more than one bin. It came from the dock or the shelves with its card, and
reaches its own station as full as it left.** It's proved that:

- At most one card is with him. It came from the dock or the supermarket, is on a full bin, stays for
  exactly 4 minutes, and leaves him only for its rack, with all its parts. He moves no other card.
- He can go only if the shift isn't over, a run is left and 8 minutes have passed since he last set
  off. If you send him then, he takes the part's bin that has been on the dock longest.
- He never picks from the shelves while a bin of that part is on the dock. With none there, he picks
  one if the button offers it and one of the part's unmarked cards is really at the supermarket. He
  serves the one that has waited longest, and a tie goes to the lower number.
- Either way that uses a run. Otherwise the order changes nothing.
- His card is never dropped or suspected.

The compiler checks that only a tile's button has him pick from the shelves, so no advice or rival
does. It's only tested that the picker loses no turn, that his trips are left out of a tile's round
trip and a part's need, and that the button names the card that he takes from the supermarket, unless
that one is lost.

**The console advises a run only if it can be sent now, and the forecast has less stopped time with
it.** It's proved that an advised run can be sent from the dock, takes the card that's named, and
leaves the forecast with fewer stopped seconds, by just as many as the advice counted. The score may
gain less than that, or nothing, since the forecast has the limits given above. It's only tested that
a run is advised when it should be, and that it's the best one. So are the reason under a button
that's off, and the line's using his bin at once.

**Retiring the cards that a piece of advice names never adds stopped time to the forecast.** It's
proved that:

- Following advice to retire spare cards leaves the forecast with no more stopped seconds. So does
  each such order that the console works out for her, on whatever floor its earlier orders have left.
- Of the spare cards that it's given to weigh, no larger number would do.

It's only tested that it weighs all of a part's spare cards, that it works each order out afresh, and
that giving up an overdue card leaves the forecast as it was. The line can still stop for want of a
retired card, after the forecast's 90 minutes or if more goes wrong.

**The train and the racks never overflow, and a part's last card can't be retired.** It's proved
that:

- The bins aboard fit on the carts, and the train never carries a bin past its station.
- Each part starts with one to ten cards, and never has more bins than its rack's ten.
- Each part always has a card that isn't marked. That card can still be lost, so a part can be left
  with none circulating until one is added, replaced or found.

**A part needs the fewest cards that cover its use during a round trip, and one for the open bin.**
It's proved that:

- The formula gives that number, for any rate of use and any trip.
- A part's need is what the formula gives for its rate and its trip as the tile shows it, in whole
  minutes.
- Advice to add or retire cards never overshoots the need that it's given.
- The console has nothing to advise only if no card is suspected, and each part has just the cards
  that it's reckoned to need. The line may stop even so.

Finding the rate and the trip, printing them on the tile, and passing the right counts to the advice
are only tested.

These are also only tested:

- The forecast is exactly what then happens, if the aisle is clear, no order is given, nothing more
  goes wrong and the overdue cards are just those that are lost. That includes its stopped minutes,
  and a run that's under way. It doesn't show a loss until the scan is overdue.
- A suspect that isn't really lost is always said to be perhaps only late.
- Following its own advice, the console issues no card beyond a part's need.
- The tugger collects and delivers at all. Its claims say only what it never does.
- The buttons stay put, and the report's tip fits the count that you lost on.
- Each rival has the shift that you'd have had with its cards.
- The timetable, the round trips, the rest of the advice, the score, and all that the page shows,
  including that the picture draws each card once.

It isn't proved that the page never panics. It checks as it runs that a card is moved only from a
place that allows it, and that indexes and sums are in range.

## Where the brief was silent

- The line moves as one, so any starved station stops it.
- A round trip runs from a bin being emptied to its card being back on the rack.
- Stock on the floor is the bins that hold parts, at the stations, on the dock, on the train and
  with the runner.
- Only a card with no bin can be overdue, since no other can be dropped. A blocked aisle makes cards
  overdue that aren't lost. The console says that one may only be late until the tugger has driven
  for 22 minutes since its scan.
- The supermarket fills a bin every 20 seconds. Taking out a retired card costs it no time.
- A new card is good for one bin. Replacing a card retires the old one, in case it turns up.
- A rack has room for ten bins. No run starts with more cards of a part than that, so a rival with
  four extra for each part may have only three extra for one. A retiring card's bin takes up room
  until it's empty, so a part can be short with no room for another card.
- The forecast reads the plan, the line, the tugger, the runner and the parts at each station,
  besides scans.
- The console plans for the slowest of a part's last four ordinary trips, rounded up to whole minutes
  and kept between 40 and 60. Its advice is good but can be beaten, since it ignores the room that
  new bins take on the train.

## The code

All of it is in site/src. Only session.stet, app.stet and views/ have vars or views.

| | |
|-|-|
| The floor | `card`, `deck`, `line`, `tugger`, `runner`, `floor`, with `product`, `plan` and `clock` |
| The console | `scan`, `trip`, `ledger`, `need`, `advice`, `forecast`, `dispatch`, `runner_advice`, `spares`, `wording`, `journal` |
| A shift | `scenario`, `shift`, `hold_ups`, `tally`, `rivals` |
| Only for claims | `changes`, which names the ways in which a deck may change |
| The page | `session`, `app`, `views/` |

The page uses Stet's look, icons, data table, dialogs, menus, tooltips and shortcuts. It leaves out
toasts, since the advice and the log have to stay put while the clock runs, and tabs, since the
charts and the table all fit on one page. It leaves out extra/zoomable too, whose frame keeps the
shape of the whole picture unless it's given a height, and has to be zoomed and dragged both ways.
On a phone the floor only needs to be wider, and to scroll as the plan above it does. Stet has no
part for charts here, so those are plain SVG.
