# Reviews

## 2027-01-07, after selling was added (f2efddc)
One cosmetic bug. I saw no wrong money, lost shipment or panic.

### What I tried
- The built program at 80 by 24: selling while paused, while running and after bankruptcy, signing twice, scrolling and turning sheets, keys under the quit question, shrinking the window while the clock runs, playing again, and the largest and invalid seeds.
- 24 seasons of random keys. No screen had text cut short with "…", each sheet that was shown added up, each sale paid half the price, and no two wagons shared a place in the sidings or stood in a sold one.
- 96 seasons of random treatments and orders for empties, selling sidings when the wagons only just fit. None panicked. In the 12 whose stalls I looked at, with 496 such sales, the yard never stood still over siding space alone.
- Spending about $68,000 on each item in turn, and running the day.

### Bugs
1. **The map shows 100 east engines as "00 eng."** It takes nearly a whole season's cash, so few will see it.
   - Input: play seed 1 to 00:00 on day 14 with the moves of `trade_with_contracts` in src/balance.tests, which leaves $68,695 and two east engines. Press 2, ↓, ↓, →, and Enter 98 times.
   - Right answer: the map shows 100, as Build does. Rule 11 in NOTES.md says that no figure is cut off or run into the next.
   - What it did: the east's Shunt row ends in `▄█═00 eng.`
   - From the same position, 1,717 east wheel sets run into their pile, as `1717ooooooooooooooooooo`.

### For the owner to decide
These look deliberate, but could hurt a player.
- **A machine often can't be sold "at any time of day", as the ticket asks.** On seed 1, buy a crane, press m and Space, and then x: "They're all busy. Let a job finish". Left alone, that yard refuses the sale at the start of 7 of days 2 to 13, just when the game pauses, and in 239 of day 8's 288 steps. Should the sale wait for the job to end?
- **Nor can a siding.** On seed 1, buy an east siding and leave the yard alone. Selling it is first refused at 11:35 on day 1, as the wagons wouldn't fit, and in 1,675 of the 2,304 steps before the bank closes the yard. Both refusals are open questions in NOTES.md.
- **One ordinary choice can stop the whole yard.** On seed 1, set Machines to "swap the wheels", and do nothing else. No job runs for the 11h25 up to 09:30 on day 4. That night's sheet does name east spare wheels as the hold-up.
- **In a window that's too small, q ends the season without asking.** Shrink it to 79 columns in mid-season, and press q. The screen says that q quits, but not that nothing is saved, and everywhere else q asks first.

## 2027-01-07, a second look at the same code (8cc920a)
No new bug. This looked at the contracts, the list of late shipments, the wagons on the map and the terminal, which the review above mostly didn't.

### What I tried
- 12 seasons with random treatments, orders, contracts, purchases and sales, scrolling each sheet to its end at 80 by 24. All 2,383 late entries could be read, each with all its waits. For each one that arrived, its waits, jobs and journeys added up to exactly the time that it took.
- The same seasons' maps at 80 by 40, in about 39,000 steps with at most four engines a side. Each drew just as many wagons as were on the arrival tracks, in the sidings and on the departure tracks.
- The stall for lack of empties that NOTES.md names, in 40 seasons with up to two more cranes, one cargo on the jacks or an order for empties. The longest that the yard stood for empties alone was 1h20.
- The Grocer's contract under each treatment on seeds 1 to 100, and signing just before the bank closes the yard.
- The built program: Ctrl-Z and `fg` while the clock runs, Ctrl-C, closing the terminal, pasting, function and other unused keys, a stream of keys while running, windows from 1 by 1 to 400 by 120, a pipe or a file in place of the terminal, NO_COLOR, and TERM empty or "dumb".

### For the owner to decide
None of these breaks a rule, but each could hurt a player.
- **The first offer is lost for certain under the treatment that it starts with, and nothing warns of it.** On seed 1, close the help, and press 4, Enter, m, Space and m. The Grocer is broken with no load on time, and the $1,000 bond is gone. On seeds 1 to 100, no Grocer's load was on time by crane, even with three cranes, or by jacks: with the timetable they take 5h, and it allows 4h. Yet that sheet's advice includes "Build a crane". It can be kept with adjustable wagons, four of them sent west a day, and a second crane for the other trade. Should the offer say how long the trip takes?
- **The bank can close a yard for less than the bond that it holds.** On seed 2, leave the yard alone until 00:00 on day 7, sign the Grocer, and press m. The yard is closed for owing $1,427, with $1,000 in a bond whose contract has ordered nothing yet. Unsigned, it ends that day at -$427 and plays on. NOTES.md says that the bond doesn't count, but the help doesn't.
- **A refusal stays on the screen after it has stopped being true.** On seed 1, press 2, Enter four times, and Space. At 22:10 the cash is $1,520, and the notice for the $1,000 crane still says "You're $1,000 short", in place of the line of keys.
