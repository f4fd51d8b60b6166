# Reviews

## 2027-01-09, after "Let the runner pick from the shelves"

One bug was found, and it's small.

### What was tried

- 150 whole shifts of random orders and trouble, given at any tick. Nothing panicked, no rack
  overflowed, the runner never had two bins, and every advice button did something. Each forecast
  that was checked, with the aisle clear and just the lost cards overdue, was what then happened.
- In Chromium: the four fixed shifts with the advice followed, which end as the ticket's case 7 says;
  double clicks on the advice, the runner and **Next shift**; keys while a dialog or menu is open; a
  filter whose last row goes; a run at 13:58; a card found after five hours; a phone's width; and a
  shift with full racks, over 200 cards issued and the aisle blocked six times.

### Bug: a tile's sum can come to one card more than the need beside it

- **Input.** Choose The fleet order, press **Remove a cart** once, and press **Skip 20 min** five
  times, to 07:40. Read the Batteries tile.
- **Right answer.** The sum and the need agree, since README.md says that a tile has the cards that a
  part needs and "the sum behind that". 78 an hour for 54 minutes is 70.2 batteries. That's 8 bins of
  10, rounded up, and 9 cards with the open bin. If 8 is meant, the sum should come to 8.
- **What it did.** The tile says "needs 8" over "78/h × 54 min ÷ 10 a bin + 1". Its tooltip says "The
  Fleet mix uses 78 an hour, and a card can be away for 54 min. That's 7 bins of 10, rounded up". Skip
  on to 09:00, and the very same sum stands under "needs 9".

It also came up in at least 7 of the 150 random shifts, for wheels, batteries and panniers. It didn't
in the four fixed shifts, left alone or with the advice followed.

### For the owner to decide

README.md names each of these gaps, so they aren't counted as bugs.

1. **The runner's button can be on and do nothing.** In The electric rush at 06:11, drop a Crates
   card. The button stays on and says "He'd take C19 from the shelves". Pressing it changes nothing,
   and no word says why, though the ticket has the button off whenever he can't go. Drop a Wheels card
   too, and that button names W1 while he sets off with W2. Either press gives the loss away before
   its scan is overdue.
2. **An empty dock still stops the runner most of the time.** Left alone, The electric rush is
   stopped for 158 minutes. He could go to the shelves in only 7 of them, and for about two hours the
   starved part's button says "No bin to take, no card to fill". Adding a card lets him go, but only
   **How it works** tells her so.
3. **Cards that are only late make the forecast far too gloomy.** In The fleet order, block the aisle
   at 06:00 and give no order. At 06:25 the aisle is clear and no card is lost, but the line "is
   expected to stand still for 54 of the next 90 minutes", with no proviso, and five cards "may be
   lost". It stands still for 20.
4. **A reload loses the shift without asking,** though **Start over** asks. Reloading at 07:40 went
   back to 06:00.
5. **Late in a shift, a run can be advised that does nothing for the score.** In Butterfingers with
   three carts, at 13:20 a run "would save 5 min of stopped time", and saves none by 14:00. The ticket
   has settled this one.

Also noticed: a card that she only retired is listed as "Written off" while a blocked aisle makes it
late. In The electric rush, retire a Wheels card, then twice block the aisle and skip 20 minutes, and
see W1.
