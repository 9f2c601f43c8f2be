# Reviews

## 2027-01-07, after selling was added (f2efddc)
One cosmetic bug. I saw no wrong money, lost shipment or panic.

### What I tried
- The built program at 80 by 24: selling while paused, while running and after bankruptcy, signing twice, scrolling and turning sheets, keys under the quit question, shrinking the window while the clock runs, playing again, and the largest and invalid seeds.
- 24 seasons of random keys. No screen had text cut short with "…", each sheet that was shown added up, each sale paid half the price, and no two wagons shared a place in the sidings or stood in a sold one.
- 96 seasons of random treatments and orders for empties, selling sidings when the wagons only just fit. None panicked. In the 12 whose stalls I looked at, with 496 such sales, the yard never stood still over siding space alone.
- Spending about $68,000 on each item in turn, and running the day.

### Bugs
1. **The map shows 100 east engines as "00 eng."** It takes nearly a whole season's cash, so few will see it.
   - Input: play seed 1 to 00:00 on day 14 with the moves of `trade_with_contracts` in src/balance.tests, which leaves $68,695 and two east engines. Press 2, ↓, ↓, →, and Enter 98 times.
   - Right answer: the map shows 100, as Build does. Rule 11 in NOTES.md says that no figure is cut off or run into the next.
   - What it did: the east's Shunt row ends in `▄█═00 eng.`
   - From the same position, 1,717 east wheel sets run into their pile, as `1717ooooooooooooooooooo`.

### For the owner to decide
These look deliberate, but could hurt a player.
- **A machine often can't be sold "at any time of day", as the ticket asks.** On seed 1, buy a crane, press m and Space, and then x: "They're all busy. Let a job finish". Left alone, that yard refuses the sale at the start of 7 of days 2 to 13, just when the game pauses, and in 239 of day 8's 288 steps. Should the sale wait for the job to end?
- **Nor can a siding.** On seed 1, buy an east siding and leave the yard alone. Selling it is first refused at 11:35 on day 1, as the wagons wouldn't fit, and in 1,675 of the 2,304 steps before the bank closes the yard. Both refusals are open questions in NOTES.md.
- **One ordinary choice can stop the whole yard.** On seed 1, set Machines to "swap the wheels", and do nothing else. No job runs for the 11h25 up to 09:30 on day 4. That night's sheet does name east spare wheels as the hold-up.
- **In a window that's too small, q ends the season without asking.** Shrink it to 79 columns in mid-season, and press q. The screen says that q quits, but not that nothing is saved, and everywhere else q asks first.
