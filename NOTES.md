# Notes

## Open questions
SPEC.md is a short brief, so these were decided here.
- It doesn't say how a game ends. It's a season of 14 days, judged by the cash that's left. Nothing is saved.
- It doesn't say what makes a job urgent. The most urgent is the one whose shipment is due first. Moving an empty wagon has no deadline, so it comes after every shipment.
- It counts wheel sets "of each width". Each wagon stands on one set. Adjustable sets have no one width, so they're counted as a third kind, which also changes only by purchase.

## Rules that must always hold
1. A wagon never enters track that its wheels don't fit.
2. The number of wheel sets of each width changes only when I buy some.
3. The yard starts the most urgent job for which equipment, parts and siding space are all available, and leaves no such job waiting.
4. No machine does two jobs at once, no wagon is in two jobs, and no track holds more wagons than it has room for.
5. Every shipment is either delivered or lost to the road, and is settled just once.
6. Every late shipment is on the daily sheet, with what it was really waiting for.
7. I can't spend money that I don't have, and the sheet accounts for every change in my cash.
