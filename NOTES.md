# Notes

## Rules that must always hold
1. A wagon never enters track that its wheels don't fit.
2. The number of wheel sets of each width changes only when I buy some.
3. The yard starts the most urgent job for which equipment, parts and siding space are all available, and leaves no such job waiting.
4. No machine does two jobs at once, no wagon is in two jobs, and no track holds more wagons than it has room for.
5. Every shipment is either delivered or lost to the road, and is settled just once.
6. Every late shipment is on the daily sheet, with what it was really waiting for.
7. I can't buy anything or post a bond with money that I don't have, and the sheet accounts for every change in my cash. This limits purchases and bonds only: handling, damage, fines and upkeep may overdraw me.
8. A hold-up on the sheet is something that loads really waited for that day, for just the time shown, and nothing else that counts was waited for longer.
9. A contract is settled at most once. It pays just its bond and bonus, and only if no more of its loads missed than it allows.
10. Every screen fits 80 by 24, with no figure cut off or run into what's beside it. That includes each count on the map, for as many as a season's cash can buy.
11. A sale takes away just one of what I chose, and pays exactly half its price.
12. In a window of any size, q alone never ends the game. It asks first, and says that the season isn't saved: y quits, and n or Esc plays on. The clock waits for the answer, the question outlasts a change of size, and a window that's too small shows as much of it as fits. Ctrl-C quits at once.
13. A refusal to buy, sell or sign changes nothing, and is true for as long as it's on the screen, figure and all.
    - It gives the first reason that applies, beginning with the season being over. For a purchase, the other is that I lack the cash.
    - For a sale, the others are: it's day 14, it's a wagon or a wheel set, it's my last (for an engine or a siding, on that side), all such machines are busy, the side's wagons wouldn't fit, its loads that have yet to cross would need a kept place.
    - For signing, they are: there's no offer, I've signed it, two contracts are open, I lack the cash.
    - It gives way to the line of keys as soon as its own reason stops being true, even if another now applies, or when I change side. It doesn't come back by itself.

## Other rules
- The most urgent job is the one whose shipment is due first, and a tie goes to the wagon that was bought first. Moving an empty wagon has no deadline, so it comes after every shipment.
- Each wagon stands on one wheel set. Adjustable sets have no one width, so they're counted as a third kind, which also changes only by purchase.
- Of the jobs for empties, taking them off an arrived train comes first, oldest wagon first. Then the west's go before the east's, and on each side those for ordinary wagons go before those for adjustable ones, whatever their age. For one kind on one side, sending a wagon across comes before sending one home or fetching one.
- The newest empty is the one that's sent home. The oldest is the one that's loaded, fetched or sent across.
- A job takes its parts and its new place as it starts, and gives up the old ones at once, so other jacks can have a swap's old wheel set straight away. It's never interrupted, and its machine and its wagons aren't available until it ends.
- A job that lacks several things is blamed on parts first, then space, and then machines.
- A load that's ready to leave its country or the yard waits for the next train on that side. While a train is held at the signal, its loads and those waiting to follow it are blamed on the arrival track.
- A side's last two free places are kept, so that the two sides can't lock each other up over siding space. For lack of wheels or empties, both can still stand for many hours. The last place is for a wagon that has crossed, loaded or empty, and the one before it for such a wagon or for an empty that's fetched. If the sidings are full, and no load in them has crossed, an empty is sent home, whatever the number to keep. The map marks them only when a side has just one or two free, counting any sidings that don't fit on the screen.
- A train has at most 8 wagons, and leaves on an even hour or when it's full, if its line is clear. The journey takes an hour. An arriving train waits at the signal until the arrival track is empty. There it shows all of its wagons, and the signal is red if it's held.
- A shipment is delivered when its train reaches the other country. Its wagon stays there, and is free two hours later.
- A depot's wagons go to the orders that are due first, and of loads that are ordered and due together, to the earlier contract's. The yard fetches only the wagons that no order is waiting for.
- A shipment that's a day late isn't lost to the road if it's on its last train. If a machine is working on it, that job ends first.
- Shipments that are still on their way at the season's end are neither paid nor fined, even if they're overdue.
- A sheet is backed up if any of the three causes that it lists is an arrival track or siding space. Its hold-up is the cause that loads waited longest for during that day alone, added up over every load on an arrival track or in the sidings, late or not. Waits for siding space are left out, sides count separately, and a tie goes to the name that's first in the alphabet, as it's shown, with its side.
- A backed-up sheet gives its hold-up, with its time and its usual advice, above the three causes. The advice beside "arrival track", "siding space" and "wagon to load" is then "Clear the hold-up above first." A sheet that isn't backed up, or whose day had no waits that count, names no hold-up and gives the usual advice.
- A new treatment applies at once to ordinary wagons that are waiting to cross. If it's "adjustable wagon", they go to the jacks. A loaded adjustable wagon always uses the changer, and cranes never load one.
- Each side keeps the ordered number of ordinary empties, fetching them from its depot for a fee, and sends home any beyond twice that. While one is due to be sent across, both numbers are one higher. They get half of its sidings at most. Adjustable empties are sent home unless they're due to be sent across.
- An order to send empties across is spread over the day. What isn't sent by midnight isn't carried over.
- Purchases arrive at once. There's one gauge changer, which can't be sold, and no more can be built.
- A job's handling and a crane's damage are paid as the job starts. Upkeep is paid at midnight, before the bank looks at my cash, in full for all that I then have, and not for what I've sold.
- The "Waiting for" line shows as many whole causes as fit, commonest first, and then says how many more there are.
- Any notice goes when I move the cursor or open a tab, or when a sheet comes up.
- The game pauses at midnight, and waits while a page is open or the window is too small.
- The help explains the map's marks for kept and held places. Its second page, which "?" opens directly from the Contracts tab, explains contracts, and says that the bank doesn't count a bond as cash.

### Selling
- An engine or a siding is sold on the chosen side. What I sell leaves the yard and the map at once, and I have the cash at once, even if I'm overdrawn. The money goes in the Purchases account, which may be above zero.
- What I've sold counts toward the Busy figures only while I had it.
- A sale that can't be made now is refused, and never waits. Machines are all busy when every one of that kind (for engines, on that side) is in the middle of a job. A side's wagons include the places that are held for jobs.
- The machine that goes is an idle one, or else one whose job ends at the time on the clock. The wagons in a sold siding move at once and for nothing.
- The notice reads like "Sold: siding (east) for $150". A shunting engine is just "engine" there, so that the figure fits.

### Contracts
- An offer can be signed until midnight, and can't be canceled afterward. Each customer comes twice a season, once each way. Day 1's is the eastbound Grocer, and the season's number draws the order of the rest.

  | Customer | Cargo | Loads a day | Within | Misses allowed | Bond | Bonus |
  |-|-|-|-|-|-|-|
  | Grocer | Fruit | 4 | 4h | 1 | $1,000 | $3,000 |
  | Car plant | Machines | 8 | 4h | 2 | $3,000 | $6,000 |
  | Port | Containers | 24 | 5h | 6 | $2,000 | $4,000 |
  | Refinery | Oil | 12 | 7h | 2 | $2,000 | $3,000 |
  | Mill | Grain | 36 | 10h | 4 | $2,000 | $4,000 |

- A contract's loads are ordered evenly spaced from 00:00, and are due within its hours. Fees, damage, fines, urgency and the road apply as to any shipment.
- A contract's treatment begins as its cargo's. From then on only the arrows on its row change it, at once. Loads that outlast their contract keep its last treatment.
- A miss is a load that arrived late, was lost or is overdue, and each counts once. A load that's due at midnight isn't overdue on that night's sheet.
- At midnight, before the bank looks at my cash, every open contract is judged. With more misses than allowed, it's broken: the bond is gone and it orders no more, but loads that it has ordered still travel, and are paid or fined. Otherwise, if all its loads have arrived or missed, it's kept, and pays the bond and the bonus. Otherwise it stays open.
- A contract that's still open when the bank closes the yard is never settled.
- The Contracts tab shows today's and tomorrow's offers, and each open contract with its days, treatment, loads on time and misses, counting those that are overdue now. The cursor skips tomorrow's offer, and goes back to today's when its contract is settled.
- The warning is on the line under the offers, is about the selected row, and comes in just these cases. For the Grocer or the Car plant, "move the cargo" and "swap the wheels" are too slow, and the advice is "adjustable wagon". For the Port, "swap the wheels" is, and the advice is "move the cargo".
- The warning reads like `"Move the cargo" is too slow for the Grocer. Use "adjustable wagon".` It goes by the cargo's treatment for an unsigned offer, and by the contract's own once it's signed. It follows a change at once, and doesn't stop me from signing.
- The sheet numbers a contract's loads by day of signing and order, as #1/7.
- "Net loads" in Empties counts the day's contract loads under their own treatment. The Cargo forecast leaves them out.
- The sheet's Contracts account has the bonds and bonuses. The sheet has a line for each contract judged that night, with its outcome, loads on time and misses as they were then. Its outlook names the present day's offer, even on an earlier day's sheet.
