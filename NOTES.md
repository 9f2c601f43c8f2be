# Notes

## Open questions
SPEC.md is a short brief, so these were decided here.
- It doesn't say how a game ends. It's a season of 14 days, judged by the cash that's left. Nothing is saved.
- It doesn't say what makes a job urgent. The most urgent is the one whose shipment is due first. Moving an empty wagon has no deadline, so it comes after every shipment.
- It counts wheel sets "of each width". Each wagon stands on one set. Adjustable sets have no one width, so they're counted as a third kind, which also changes only by purchase.

## Rules that must always hold
1. A wagon never enters track that its wheels don't fit.
2. The number of wheel sets of each width changes only when I buy some.
3. The yard starts the most urgent job for which equipment, parts and siding space are all available, and leaves no such job waiting.
4. No machine does two jobs at once, no wagon is in two jobs, and no track holds more wagons than it has room for.
5. Every shipment is either delivered or lost to the road, and is settled just once.
6. Every late shipment is on the daily sheet, with what it was really waiting for.
7. I can't buy anything with money that I don't have, and the sheet accounts for every change in my cash. This limits purchases only: handling, damage, fines and upkeep may overdraw me.
8. A hold-up on the sheet is something that loads really waited for that day, for just the time shown, and nothing else that counts was waited for longer.

## Other rules
- Jobs for shipments that are due at the same time start in the order that their wagons were bought. A job that has started is never interrupted.
- Of the jobs for empties, taking them off an arrived train comes first, oldest wagon first. Then the west's go before the east's, and on each side those for ordinary wagons go before those for adjustable ones, whatever their age. For one kind on one side, sending a wagon across comes before sending one home or fetching one.
- The newest empty is the one that's sent home. The oldest is the one that's loaded, fetched or sent across.
- A job takes its parts and its new place as it starts, and gives up the old ones at once. Its machine and its wagons aren't available until it ends.
- A swap's old wheel set is available as the swap starts, even to other jacks.
- A job that lacks several things is blamed on parts first, then space, and then machines.
- A load that's ready to leave its country or the yard waits for the next train on that side. While a train is held at the signal, its loads and those waiting to follow it are blamed on the arrival track.
- A side's last two places are kept. The last free place in its sidings is for a wagon that has crossed, loaded or empty, and the one before it for such a wagon or for an empty that's fetched. If the sidings are full, and no load in them has crossed, an empty is sent home, whatever the number to keep. So the two sides can't lock each other up over siding space. For lack of wheels or empties, both can still stand for many hours.
- When a side has only one or two free places, counting any sidings that don't fit on the screen, each one that's on the screen is drawn as "-x-". A place that's held for a job is drawn as "···". The help page explains both.
- A train has at most 8 wagons, and leaves on an even hour or when it's full, if its line is clear. The journey takes an hour. An arriving train waits at the signal until the arrival track is empty.
- A train that has reached the signal shows all of its wagons, and the signal is red if it's held.
- A shipment is delivered when its train reaches the other country. Its wagon stays there, and is free two hours later.
- A depot's wagons go to the orders that are due first. The yard fetches only those that no order is waiting for.
- A late delivery pays half of its fee. A shipment that's a day late is lost to the road, which earns nothing and costs half of its fee, unless it's on its last train. If a machine is working on it, that job ends first.
- Shipments that are open at the season's end are neither paid nor fined, even if they're overdue.
- The sheet also lists shipments that are overdue and still on their way.
- A sheet is backed up if any of the three causes that it lists is an arrival track or siding space. Its hold-up is the cause that loads waited longest for during that day alone, added up over every load on an arrival track or in the sidings, late or not. Waits for siding space are left out, sides count separately, and a tie goes to the name that's first in the alphabet, as it's shown, with its side.
- A backed-up sheet gives its hold-up, with its time and its usual advice, above the three causes. The advice beside "arrival track", "siding space" and "wagon to load" is then "Clear the hold-up above first." A sheet that isn't backed up, or whose day had no waits that count, names no hold-up and gives the usual advice.
- A new treatment applies at once to ordinary wagons that are waiting to cross. If it's "adjustable wagon", they go to the jacks. A loaded adjustable wagon always uses the changer, and cranes never load one.
- Each side keeps the ordered number of ordinary empties, fetching them from its depot for a fee, and sends home any beyond twice that. While one is due to be sent across, both numbers are one higher. They get half of its sidings at most. Adjustable empties are sent home unless they're due to be sent across.
- An order to send empties across is spread over the day. What isn't sent by midnight isn't carried over.
- Purchases arrive at once, and can't be sold. There's one gauge changer, and no more can be built.
- A job's handling and a crane's damage are paid as the job starts. Upkeep is paid at midnight, in full even for what was bought that day. A yard that then owes more than $1,000 is closed.
- The game pauses at midnight, and waits while a page or the quit question is open, or the window is too small.
