# Notes

## Rules that must always hold
1. No judge is sent to a booth that they have a conflict with.
2. No judge gets more booths than their limit.
3. Every booth gets exactly as many different judges as it needs.
4. Every working judge can be reached from every other through shared booths, even if that costs a
   better subject match.
5. When there's no plan, the answer says what went unmet, and whether that's proven or the search gave
   up. A request is only called impossible if no plan could keep rules 1 to 4 and the visits already
   done. Visits to do never make it so.
6. A repaired plan keeps rules 1 to 4 and every done visit. An earlier plan that is still valid for the
   roster comes back unchanged.
7. A withdrawn booth needs just the judges who have done it, so nobody has a visit to do there. In a
   first plan, marking a booth gives the same answer as deleting it and its conflicts.
8. How a name or a subject is typed never makes a repeat acceptable, makes a blank count, or changes a
   match. That covers invisible marks, and capitals or small letters in English or Turkish.
9. The same roster and options always give the same answer, and a search never makes more drafts than
   it was allowed.

## Other rules
Planning
- No visit is added to link judges, so "impossible" means impossible without extra visits. If every booth
  needs one judge, a single judge has to see them all.
- A booth needs at least one judge.
- A judge may be left with no booths, and then needs no link. A judge who has done a visit has to be
  linked, even if they have left.
- A booth suits a judge who knows any one of its subjects. A booth with no subjects suits everyone, and a
  judge with no expertise suits only those. A blank subject or expertise is ignored.
- A visit outside a judge's expertise counts as one miss, and a booth with no expert as one more. A scarce
  expert may work to their limit while others rest, and no match is given up to add a second chain of
  links between two judges.
- An even load means similar numbers of booths, and not similar shares of each judge's limit.
- A withdrawn booth that has a done visit counts as a booth in the default for `--max-drafts`.

Explanations
- A shortage names the smallest set of booths that lacks the most visits.
- An explanation's numbers include the done visits, both in what's needed and in what's allowed. The
  team in `too_little_overlap` is the judges with the most room, whether or not they have done a visit.
  If it's only too small once those who have are in it, the reason is `always_split`.
- The closest attempt is the one with the fewest panels of those that the search made. A way to staff
  the booths that it never tried may have fewer. Its panels are printed with one name to a line.

Printing
- Judges and booths are printed in the roster's order, which isn't a timetable. The reason for having no
  plan goes to standard output, as a plan does.
- A judge's name heads their booths without any spaces or invisible marks that it begins with. Any other
  control character or direction mark in a name is printed as U+FFFD.
- In the changes, judges and booths that are no longer in the roster come last, in the earlier plan's
  order. A renamed judge or booth counts as one that left and one that's new.

Refusals
- In an earlier plan, names that differ in more than invisible marks, such as "ada" and "Ada", are not a
  repeat, though a roster would refuse the pair.
- If an earlier plan has several mistakes, only one is reported, and a mistake in the roster comes first.
