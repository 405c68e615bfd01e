# Notes

## Open questions
- **May a tram be released with an empty position?** The spec only names expired parts. But then
  taking a worn brake off, and fitting nothing, would clear a tram. So an empty position blocks a
  release too, unless a supervisor has marked that position as not required.
- **Does a release lapse?** Here it records a decision at one moment. A part that expires afterward
  blocks the next release and shows in the near-limit report, but nobody is alerted.
- **How close is "close to its limit"?** The supervisor says, and it's 5,000 km if they don't.

## What must always hold
1. A tram is never released while a part on it has used up its life, and the refusal names each one.
2. One serial is never in two positions at once, even if mechanics submit together.
3. One position never holds two parts at once, even if mechanics submit together.
4. A part earns mileage only while it's fitted, on every tram that it has been on. Its total is the
   same however late, and in whatever order, the swaps and the distances were entered.
5. No distance is lost or counted twice, whether it's split around a swap or sent again.
6. Only mechanics record swaps, only dispatchers log distance, and only supervisors release trams.
7. A correction never erases anything: what was first entered stays, with who changed it and why.
