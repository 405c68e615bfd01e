# Notes

## Open questions
None.

## What must always hold
1. A tram is never released while a fitted part's total, unconfirmed and pending distance, with the
   new duty, together reach its limit, even if supervisors submit together. The refusal names each
   such part.
2. One serial is never in two positions at once, even if mechanics submit together.
3. One position never holds two parts at once, even if mechanics submit together.
4. A part earns mileage only while it's fitted, on every tram that it has been on. Its total is the
   same however late, and in whatever order, the swaps and the distances were entered.
5. No distance is lost or counted twice, whether it's split around a swap or sent again.
6. Only mechanics record swaps, only dispatchers log distance, and only supervisors release trams,
   cancel duties or scrap parts.
7. Correcting a swap, a run or a part, cancelling a duty or scrapping a part erases nothing: the
   first entry stays, with who changed it and why.
8. The fittings, which rules 1 to 5 go by, are always those that follow from the swaps.
9. The reports and a release always agree on a part's distances.
10. A saved swap that isn't open never becomes open.
11. A planned distance never enters a total, and no time counts as both run and pending.
12. A duty is never granted for hours that another of its tram's holds, even if supervisors submit
    together.
13. A duty is outstanding exactly while it isn't cancelled and no run that isn't void names it.
14. No tram is released with a scrapped part on it, even if a mechanic and a supervisor submit
    together. A part that's on a tram can't be scrapped, and no swap or correction leaves a scrapped
    part on one.
15. Scrapping is never undone, and the part's serial stays taken.
16. A granted duty has some time that's pending for every part then on the tram.
17. No time that has already passed is refused as being in the future.

## Other rules
- A part has used up its life when its total reaches its limit, and not only when it passes it.
- An empty position blocks a release, unless a supervisor has marked it as not required.
- Each new release keeps the names of all of the positions that were empty then, required or not.
- A release goes by the records as they were when it began, and nothing cancels it by itself. A part
  that expires afterward blocks the next release and shows in the reports, but nobody is alerted.
- A release's body may be empty. Any other has to be a JSON object with no field but `duty`, so that
  a misspelled duty isn't taken for none.
- Only the parts that are fitted now can block a release, even if its duty is in the past.
- A part that was taken off and put back went on at the later swap, so a duty before that is too early.
- A late entry, a correction or a cancellation counts at once, in the reports too.
- Where a part's fitting and its unconfirmed period overlap on one tram, a duty in that time is
  pending twice, since that's what its run would add.
- A duty that runs cover in full has nothing pending, but is outstanding until a run names it.
- A settled duty never holds hours past its planned end, even if its run ends later. It does hold those
  before and between its runs.
- Several runs may name one duty. A run that only touches a duty doesn't overlap it.
- A run shows `settles` even if it's empty, in the order given, with each id once. A replacement
  doesn't inherit it.
- Before an open swap that's its position's first, all of the tram's earlier duties are pending,
  even those from before its first run.
- Unconfirmed distance goes back to the position's previous swap even if the records have the part
  elsewhere for some of that time. The part that's on record there still earns it too.
- A swap with no `off` is open if its position held a part, but adds to no unconfirmed distance.
- A swap that fits an expired part is recorded, and so is a run by a tram that wasn't released,
  since both have happened.
- A swap can't be in the future, and a run can't end there. That goes by the server's clock, to the
  microsecond, with no allowance for a client's that's fast.
- A swap with no `at` gets the current millisecond, or microsecond if that's needed to put it after
  another in its request.
- Two swaps at one position can't have the same time. A part may come off one position and go on
  another at the same time.
- A marked swap with no `at` is compared with the saved swap that happened last at its position, and not
  with the others in its own request.
- A part can't be fitted or taken off while the records have it elsewhere, even by a swap that's out
  of order. Its removal from there has to be entered first, or in the same request.
- A swap at the very moment that its part was scrapped counts as after it.
- A late swap that put a part on before it was scrapped is saved if a later swap takes it off, even
  after the scrapping. Releases in between stay on record.
- A scrapped part's kind, limit and prior distance can be corrected like any other's.
- A run or a duty lasts at most 25 hours, covers at most 5,000 km, and may cross midnight.
- Serials, tram numbers and positions' names ignore case, and can't be changed. They have up to 64
  ASCII letters, digits, `-`, `_` and `.`, and a serial may have `/`, which is `%2F` in a path.
  What's between its slashes, or after the last, can't be just `.` or `..`.
- The kind of a part or a position can't be changed once it has a fitting, past or present.
- Trams, positions and parts are never deleted. A position's earlier settings aren't kept.
- Any mechanic may correct any swap, and any dispatcher any run. Any supervisor may cancel any duty.
  No role outranks another.
- A release ignores `Idempotency-Key`, and is checked afresh each time. So a retry may record two,
  or get `duty_overlaps` if it has a duty.
- A query's names are matched exactly, so `Limit` is refused. The first unknown one is reported, ahead of
  any fault in the body, and even on a retry with a key. `/healthz` ignores its query.
- One request has at most 200 swaps or 200 positions.
