# Notes

## Open questions about the spec
- **Is the number of judges that a booth needs exact, or a minimum?** It's taken as exact, so that
  every project is judged as often as was asked. The planner never adds a visit to link judges, and
  "impossible" means impossible without extra visits. So if every booth needs one judge, a single
  judge has to see them all.
- **May a judge visit a booth outside their expertise?** Yes. The spec lets links override a subject
  match, so expertise is a preference, and is never the reason that a request is impossible.

## Rules that must always hold
1. No judge is sent to a booth that they have a conflict with.
2. No judge gets more booths than their limit.
3. Every booth gets exactly as many different judges as it needs.
4. Every working judge can be reached from every other through shared booths, even if that costs a
   better subject match.
5. A request is only called impossible if no plan could keep rules 1 to 4.
6. When there's no plan, the answer says what went unmet, and whether that's proven or the search
   gave up.
