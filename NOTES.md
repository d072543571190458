# Notes

## Open questions about the spec
- Does README.md's promise about wings cover judges who also have conflicts inside their own wing? It's
  taken not to, since one such wing is as hard as any fair. Most of those fairs are planned all the same.

## Rules that must always hold
1. No judge is sent to a booth that they have a conflict with.
2. No judge gets more booths than their limit.
3. Every booth gets exactly as many different judges as it needs. A withdrawn booth needs just those
   who have done it.
4. Every working judge can be reached from every other through shared booths, even if that costs a
   better subject match.
5. A request is only called impossible if no plan could keep rules 1 to 4 and the visits already
   done. Visits to do never make it so.
6. When there's no plan, the answer says what went unmet, and whether that's proven or the search
   gave up.
7. Adding invisible marks to a name or a subject never makes a repeat acceptable, a blank count, or a
   match change.
8. The same roster and options always give the same answer, and a search never makes more drafts than
   it was allowed.
9. Every done visit of an earlier plan is in the new plan, which keeps rules 1 to 4.
10. An earlier plan that is still a valid plan for the roster comes back unchanged.
11. No judge has a visit to do at a withdrawn booth.
12. In a first plan, marking a booth as withdrawn gives the same answer as deleting it and its
    conflicts.
13. Putting a name or a subject in capitals or small letters, in English or Turkish, never makes a
    repeat acceptable or changes a match.

## Other rules
- A booth's number of judges is exact. No visit is added to link judges, and "impossible" means
  impossible without extra visits. So if every booth needs one judge, a single judge has to see them
  all.
- Expertise is a preference, and is never the reason that a request is impossible.
- A good plan is enough, so the preferences below are aims. The planner stops at its first linked
  plan, whatever `--max-drafts` is, and an expert may sit idle who could have been used.
- A booth needs at least one judge. A judge's limit may be 0.
- A judge may be left with no booths, and then needs no link. That's unavoidable when there are more
  judges than the booths can link.
- A booth suits a judge who knows any one of its subjects, whatever the case. A booth with no
  subjects suits everyone, and a judge with no expertise suits only those. A blank subject or
  expertise is ignored.
- A visit outside a judge's expertise counts as one miss, and a booth with no expert as one more.
  Fewer misses come before an even load, so a scarce expert may work to their limit while others
  rest.
- An even load means similar numbers of booths, and not similar shares of each judge's limit.
- One chain of links between two judges is enough. No match is given up to add a second.
- If a request has several obstacles, only the first is reported, in the order of README.md's table.
- A shortage names the smallest set of booths that lacks the most visits.
- An explanation's numbers include the done visits, both in what's needed and in what's allowed. The
  team in `too_little_overlap` is the judges with the most room, whether or not they have done a visit.
  If it's only too small once those who have are in it, the reason is `always_split`.
- The closest attempt is the one with the fewest panels of those that the search made. A way to staff
  the booths that it never tried may have fewer. Its panels are printed with one name to a line.
- A judge's name heads their booths without any spaces or invisible marks that it begins with. Any
  other control character or direction mark in a name is printed as U+FFFD.
- Judges and booths are printed in the roster's order, which isn't a timetable. The reason for
  having no plan goes to standard output, as a plan does.
- In a repair, dropping fewer visits to do comes before misses and load, and is an aim as they are. A
  judge who has done a visit is working, and has to be linked even if they have left.
- In the changes, a judge's dropped booths that are no longer in the roster are in the order of that
  judge's own list. A renamed judge or booth counts as one that left and one that's new.
- In an earlier plan, names that differ only in invisible marks are a repeat. Names that differ in any
  other way, such as "ada" and "Ada", are not, though a roster would refuse the pair.
- A withdrawn booth that has a done visit counts as a booth in the default for `--max-drafts`, and an
  explanation may name it.
- If an earlier plan has several mistakes, only one is reported, and a mistake in the roster comes first.
