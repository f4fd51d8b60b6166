# Cards, Bins and the Tugger

A supervisor's console for a simulated bicycle factory, where empty bins call for their own refills.
Each emptied bin releases a card. A small train collects it on a 20-minute round, and brings back
one full bin. Too few cards stop the line, and too many pile up stock.

It's a web page with no server, written in Stet. Stet's pages are experimental, and this one has
been tried only in Chromium.

    stet run --watch                    # serves it at http://127.0.0.1:8080
    stet prove --thorough               # proves the claims
    stet test --thorough --scripts      # needs Node 22.15 or later, and Chromium

## Using it

Choose one of five shifts and press **Start**. Eight hours take four minutes at normal speed.

- **The floor** shows every card. You can make trouble there, and reveal the cards that are lost.
- **A part's tile** has the cards that it has and needs, the sum behind that, its measured round
  trip and its expected stock. The buttons add a card or retire one.
- **The console** says which station will starve and when, and advises you to add, retire, replace
  or write off cards, or to hitch a cart. It can follow its own advice.
- **The plan** along the top sets each hour's mix of bikes, which you can change.
- **The charts** set your stopped minutes against your stock. Seven other runs of the same shift go
  on beside yours, and meet the same trouble. The report at 14:00 says whether you beat the console.

**How it works** explains the loop and lists the keys. Nothing is saved, so a reload starts over.

## The rules that it keeps

**No bin is filled without a card.** A bin's parts are a field of its card, so there's no other
kind of bin. It's proved that a card holds at most one bin, that moving it on fills a bin just when
it's at the supermarket and isn't retiring, and that every part picked for it is still in its bin or
was taken out at its station.

**Every issued card is in exactly one place.** A card has one `place`, and lost and retired are
places too. It's proved that the passing of time, mishaps and orders about cards never remove one
from the deck or change its part. That the picture draws each card once is only tested.

**A retired card leaves only after its bin is emptied.** It's proved that a card that has left was
marked for retirement and has no parts, that marking it changes nothing else, and that it leaves as
its last part is taken. One that's between bins leaves when it's next handled, with no refill.

**The console suspects a lost card only from overdue scans.** It's proved that the suspects are
exactly the cards, other than those marked for retirement, that were last scanned between bins, over
22 minutes ago. It's also proved that dropping a card makes no scan, that only overdue cards are
advised for replacing or writing off, and that those orders do nothing if their card isn't overdue.
That every scan reaches the console, so that each loss is noticed in time, is only tested.

It's proved too that the formula for a part's cards gives the fewest whose bins cover a given rate
of use for a given trip, besides the open bin. Finding that rate and trip is only tested.

These are also only tested:

- The forecast is exactly what then happens, if nothing goes wrong. It doesn't show a loss until
  the scan is overdue.
- The train and the racks never overflow, and no part loses its last card to an order.
- The timetable, the round trips, the rest of the advice, the score, and all that the page shows.

## Where the brief was silent

- The line moves as one, so any starved station stops it.
- A round trip runs from a bin being emptied to its card being back on the rack.
- Stock on the floor is the bins that hold parts, at the stations, on the dock and on the train.
- Only a card with no bin can be dropped, so only such a card can be overdue. A blocked aisle makes
  cards overdue that aren't lost.
- A new card is good for one bin. Replacing a card retires the old one, in case it turns up.
- The forecast reads the plan, the line, the tugger and the parts at each station, besides scans.
- The console plans for the slowest of a part's last four ordinary trips, kept between 40 and 60
  minutes. Its advice is good but can be beaten, since it ignores the room that new bins take on
  the train.

## The code

All of it is in site/src. Only session.stet, app.stet and views/ have vars or views.

| | |
|-|-|
| The floor | `card`, `deck`, `line`, `tugger`, `floor`, with `product`, `plan` and `clock` |
| The console | `scan`, `trip`, `ledger`, `need`, `advice`, `forecast`, `wording`, `journal` |
| A shift | `scenario`, `shift`, `tally`, `rivals` |
| The page | `session`, `app`, `views/` |

The page uses Stet's look, icons, data table, dialogs, menus, tooltips and shortcuts. It leaves out
toasts, since the advice and the log have to stay put while the clock runs, and tabs, since the
charts and the table all fit on one page. Stet has no part for charts here, so those are plain SVG.
