# Reviews

## 2027-01-07, at d66ee30

One bug: the search gives up on some fairs in wings that README.md says it plans. No broken rule, false
"impossible", lost done visit or panic was seen.

### Bug: it gives up on a fair of 15 booths in five wings

**Input.** There are five wings of three booths, with no subjects and two judges to a booth. Each wing has
three judges who have a conflict with every other wing, and there are four floating judges. Every limit
is 2. This prints the roster, which is run with no option:

```python
import json
B = [f"B{n}" for n in range(15)]
print(json.dumps({
    "judges_per_booth": 2,
    "booths": [{"name": name} for name in B],
    "judges": [{"name": f"J{n}", "limit": 2, "conflicts": B[:n // 3 * 3] + B[n // 3 * 3 + 3:]} for n in range(15)]
        + [{"name": f"F{n}", "limit": 2} for n in range(4)],
}))
```

**The right answer** is a plan, and exit 0. README.md says "With no option, it plans a fair of up to 40 wings
and 2,000 booths, where each wing's judges have a conflict with all the other wings, whenever floating
judges with no conflicts can chain the wings." They can here. In this chain each judge has the booths on
either side, and `--from` accepts it unchanged:

    J2 B0 J0 B1 J1 B2 F0 B3 J3 B4 J4 B5 F1 B6 J6 B7 J7 B8 F2 B9 J9 B10 J10 B11 F3 B12 J12 B13 J13 B14 J14

**What it did.** It exited with 3: "No plan: the search gave up after 26075 drafts." It also gave up with
`--max-drafts 100000`, and found a plan with 1000000, in 14 seconds.

- The same shape with 40 wings, each of 50 booths and 50 judges, and 39 floaters, gave up after about
  two minutes. The same kind of chain is a plan for it.
- It gave up on 24 of 600 drawn fairs of 4 to 40 wings. Each of the 24 has a plan, and 20 still gave up
  with `--max-drafts 20000`. In all 24, either the booths had no subjects or the floaters knew a wing's subject.
- It never gave up on a first plan where each wing had its own subject and the floaters had no expertise.
  That's how the ticket in 7e30c4c defined a fair of wings, but README.md's promise has no such condition.

### For the owner to decide

README.md or NOTES.md names each of these, so none is counted as a bug. Each could hurt a user.

- **A judge who's listed twice can be sent to her conflict.** Mold needs two judges. "Ann Lee" has a conflict
  with it, and is listed again with a no-break space, beside Bo. The plan has two headings that read "Ann
  Lee", with Mold under one, and there's no warning. Should spaces inside a name all count as the same?
- **A booth can't be withdrawn once a judge has visited it.** This is NOTES.md's open question. The repair
  exits with 2. README.md's way around it works, but the done visit has to be erased by hand, so it no longer
  counts toward the judge's limit, and has to be typed in again if the student comes back.
- **A conflict that comes to light after the visit blocks a repair** in the same way, with exit 2, until the
  visit is erased or the conflict is left out.

### What was tried

- 12,000 small drawn rosters against trying every plan. Those with a plan were then repaired after done visits,
  dropouts, new conflicts, new judges, and marks put on or taken off. Exit codes, rules, done marks and changes
  were all right. Marking matched deleting, and a repair fed back in came out the same. One repair dropped one
  visit more than it had to.
- About 7,000 repairs of fairs of 10 to 200 booths, and about 1,000 of fairs in wings. One of the latter gave up,
  with 20 wings, some visits done and none listed to do, though a plan existed. README.md allows that.
- Ten fairs of 500 to 2,000 booths and 20 to 1,500 judges, each repaired six ways. No run took 2 seconds.
- 400 fairs of 20 booths that nearly all need one judge, where README.md says that it may give up. It didn't.
- Odd files and text: nulls, wrong types, repeated fields, a byte order mark, empty files and fairs, the largest
  numbers, line breaks and direction marks in names, the roster given as the plan, and a plan piped back in.
- README.md's library examples from another project, and withdrawing and restoring a booth through the library.

## 2027-01-07, second review, at 258a53b

One new bug: case counts in Turkish names and subjects. The code hasn't changed since the review above, so its
bug still stands.

### Bug: a judge who's listed again in capitals is sent to her conflict, if her name is Turkish

**Input.** This roster, with no option:

```json
{"judges_per_booth": 2, "booths": [{"name": "Mold"}], "judges": [
  {"name": "Ayşe Yılmaz", "limit": 1, "conflicts": ["Mold"]},
  {"name": "AYŞE YILMAZ", "limit": 1},
  {"name": "Bo", "limit": 1}]}
```

**The right answer** is exit 2 and "two judges are named", as it is for "Ayşe Kaya" and "AYŞE KAYA". The second
name is just the first in capitals, and README.md says that case doesn't count in deciding whether two names
are the same. It names no exception.

**What it did.** It exited with 0 and no warning, and gave Mold to "AYŞE YILMAZ" and Bo.

- It did the same with "Ali Demir" and "ALİ DEMİR".
- Subjects go wrong in the same way. Prism needs one judge, and has the subject "Işık". Bo has no expertise, Ada
  knows "ışık", and each has limit 1. Ada should get it, but Bo did, marked "(outside their expertise)".

### For the owner to decide

README.md names both of these, so neither is counted as a bug.

- **Saving a repair over its own plan loses every done visit.** `--from plan.json --json > plan.json` exits with 2,
  and the shell has already emptied the file. Should the command be able to save a plan itself?
- **It gives up late in the day where no plan exists, even with no conflicts.** That happened on 26 of 3,000 repairs
  of hand-made plans in separate panels, each with about 80% or more of its visits done. One had 16 booths in 8
  panels and only 6 visits left, where joining them takes 7. In all 26 too few visits were left, but the organizer
  is told that a plan may exist, and to search longer. Should this be reported as impossible?

### What was tried

- Every letter of Unicode 14 against its capital, small and decomposed forms, as a subject. Only the Turkish
  "ı" and "İ" failed. Every control and format character was also printed in a name.
- 20,000 small repairs, with each shortage's booths and numbers compared with trying every set of booths, and each
  text plan with its JSON. Closest attempts were checked for separate panels that hold the done visits. All were right.
- 8,000 rosters of 8 to 120 booths built around a known plan with no misses, each also with a known repair. All were
  planned and repaired, and no repair dropped more than two visits over the known one.
- 5,000 whole days of up to six repairs in a row, with dropouts, withdrawals, returns, new booths and larger panels.
  None gave up or panicked.
- 1,367 fairs in wings built around a known plan, with a subject for each wing, tight limits and uneven wings. All
  were planned. After no-shows at 12 fairs in wings of up to 2,000 booths, giving up took no longer than README.md says.
- 1,200 drawn fairs of up to 800 booths, with a repair of each that had a plan, and 24 extreme shapes, such as 5 judges for
  2,000 booths or every judge at every booth. The slowest took 9 seconds. Memory stayed flat from 105 to 1,000 drafts.
- The example files cut short at every byte, a doubled file, UTF-16, deep nesting, a link, a pipe, a full disk and odd
  options. Through the library, a hand-made `Plan` and a repair, both with a withdrawn booth.
