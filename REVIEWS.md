# Reviews

## 2027-01-09, after "Let the runner pick from the shelves"

One bug was found, and it's small.

### What was tried

- 150 whole shifts of random orders and trouble, given at any tick. Nothing panicked, no rack
  overflowed, the runner never had two bins, and every advice button did something. Each forecast
  that was checked, with the aisle clear and just the lost cards overdue, was what then happened.
- In Chromium: the four fixed shifts with the advice followed, which end as the ticket's case 7 says;
  double clicks on the advice, the runner and **Next shift**; keys while a dialog or menu is open; a
  filter whose last row goes; a run at 13:58; a card found after five hours; a phone's width; and a
  shift with full racks, over 200 cards issued and the aisle blocked six times.

### Bug: a tile's sum can come to one card more than the need beside it

- **Input.** Choose The fleet order, press **Remove a cart** once, and press **Skip 20 min** five
  times, to 07:40. Read the Batteries tile.
- **Right answer.** The sum and the need agree, since README.md says that a tile has the cards that a
  part needs and "the sum behind that". 78 an hour for 54 minutes is 70.2 batteries. That's 8 bins of
  10, rounded up, and 9 cards with the open bin. If 8 is meant, the sum should come to 8.
- **What it did.** The tile says "needs 8" over "78/h × 54 min ÷ 10 a bin + 1". Its tooltip says "The
  Fleet mix uses 78 an hour, and a card can be away for 54 min. That's 7 bins of 10, rounded up". Skip
  on to 09:00, and the very same sum stands under "needs 9".

It also came up in at least 7 of the 150 random shifts, for wheels, batteries and panniers. It didn't
in the four fixed shifts, left alone or with the advice followed.

### For the owner to decide

README.md names each of these gaps, so they aren't counted as bugs.

1. **The runner's button can be on and do nothing.** In The electric rush at 06:11, drop a Crates
   card. The button stays on and says "He'd take C19 from the shelves". Pressing it changes nothing,
   and no word says why, though the ticket has the button off whenever he can't go. Drop a Wheels card
   too, and that button names W1 while he sets off with W2. Either press gives the loss away before
   its scan is overdue.
2. **An empty dock still stops the runner most of the time.** Left alone, The electric rush is
   stopped for 158 minutes. He could go to the shelves in only 7 of them, and for about two hours the
   starved part's button says "No bin to take, no card to fill". Adding a card lets him go, but only
   **How it works** tells her so.
3. **Cards that are only late make the forecast far too gloomy.** In The fleet order, block the aisle
   at 06:00 and give no order. At 06:25 the aisle is clear and no card is lost, but the line "is
   expected to stand still for 54 of the next 90 minutes", with no proviso, and five cards "may be
   lost". It stands still for 20.
4. **A reload loses the shift without asking,** though **Start over** asks. Reloading at 07:40 went
   back to 06:00.
5. **Late in a shift, a run can be advised that does nothing for the score.** In Butterfingers with
   three carts, at 13:20 a run "would save 5 min of stopped time", and saves none by 14:00. The ticket
   has settled this one.

Also noticed: a card that she only retired is listed as "Written off" while a blocked aisle makes it
late. In The electric rush, retire a Wheels card, then twice block the aisle and skip 20 minutes, and
see W1.

## 2027-01-09, a second look at the same code

One more bug was found. The one above is still open.

### What was tried

- **Surprise me**, for 60 seeds, each left alone and with the advice followed. Advice to retire or
  write off a card was set against the forecast that comes of taking it, there and in the fixed shifts.
- The proved rules on the built page, in Chromium: 15 surprise shifts of random orders, trouble and
  changes of plan. After each of 1,470 steps, the picture, census, table, tiles and advice agreed. Each
  card was in one place, no retired card came back, and no rack or train overflowed. Another 94 steps
  went unchecked, since past 80 cards the table draws only the rows in view.
- Pressing a tile's button twice, by mouse and by touch, at widths from 390 to 1280 pixels.
- A whole shift in real time on Fast, which took its 60 seconds; slow presses while the clock runs; the
  keys with Ctrl or Alt, in the plan and after the report; sorting the table, and scrolling it through
  90 cards; and a part that's short with no room on its rack.

### Bug: on a tablet or phone, a second press on a tile can hand the shift to the console

- **Input.** In a window of 1024 by 768, choose Just in case, and scroll until the Wheels tile's **−**
  is in the middle of the screen. Press it twice, a second apart, without moving the pointer. Then
  press **Start**.
- **Right answer.** Two Wheels cards are retired, which leaves 7, and nothing else changes. That's what
  happens in a window that's 1260 pixels wide or more. The buttons change one card at a time, so
  pressing one again is the ordinary way to use them.
- **What it did.** The first press retires W6, and the tiles jump down by 64 pixels. The second lands
  on **Follow the advice for me**, and turns it on. Wheels still has 8. As the clock starts, the console
  retires 19 more cards, from all five parts, and a mark can't be undone.

The same happened at 1259 pixels, and by touch at 1180 by 820 and 390 by 844. The tiles jump after
**+** too, and by up to 139 pixels in The electric rush. They also move by themselves while the clock
runs and the console is in view: 11 times by 09:00 in that shift, left alone, and by 373 pixels in all.

### For the owner to decide

These could be meant, so they aren't counted as bugs.

1. **Cards "to spare" can be ones that the console's own forecast needs.** In Just in case, skip to
   12:20, block the aisle and skip to 12:40. It says "Every station is supplied for 90 min" and
   "Motors: 2 cards to spare". Press that **Retire 2**, and it says at once "Motors will starve at
   13:05". The shift ends with 10 minutes stopped instead of none, to save 0.2 of a bin. With the advice
   followed, such advice added 4 to 9 minutes to the forecast in 4 of the 60 surprise shifts. README.md
   says that the advice can be beaten, but gives only the room on the train as the reason.
2. **A drop that seems to do nothing happens later, even after a sweep.** In The electric rush at 07:40,
   reveal the lost cards and sweep. Drop a Motors card, and none is lost. Sweep again, and M6 is lost by
   08:00 all the same. Left alone, the shift ends with 239 minutes stopped instead of 158. Presses add
   up, too: three drops of a Crates card at 06:20 show nothing, and have taken both of its cards by
   07:40. Neither the page nor README.md says that a drop waits for a card with no bin.
3. **"Nothing to advise" can stand under a warning for an hour,** as README.md allows. Follow the advice
   in The fleet order. At 09:00, 09:20 and 09:40 it says "Crates will starve at 10:17", with 9 minutes lost,
   and at 10:00 it still warns and advises nothing. The line doesn't stop in the end, but she isn't told
   that she can safely wait.

Also noticed: the report's tip can miss the reason for its verdict. Just in case, left alone, never
stops and loses on stock alone. The tip is "A new card takes up to half an hour to bring its first bin,
so act as soon as you're warned".
