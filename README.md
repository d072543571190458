# Judge planner

This library and its small command decide which judges visit which booths at a science fair.

Some judges score harshly and others generously. Organizers can correct for that only when judges see
some of the same projects, so a panel that shares no booth with the rest gives scores that can't be
compared. Two judges are *linked* when they share a booth, and every plan keeps three rules:

- No judge has a booth that they have a conflict with, or more booths than their limit.
- Each booth has exactly the number of judges that it needs.
- Every working judge can be reached from every other through links.

Within those rules, the planner prefers judges who know a booth's subject, and after that an even load.
A preference never makes a request impossible.

## Planning a fair

List the booths and judges in a roster. This one is examples/fair.json:

```json
{
  "judges_per_booth": 2,
  "booths": [
    {"name": "Bread Mold", "subjects": ["biology"]},
    {"name": "Bean Sprouts", "subjects": ["biology"]},
    {"name": "Pond Life", "subjects": ["biology", "ecology"]},
    {"name": "Kite Lift", "subjects": ["physics"]},
    {"name": "Pendulums", "subjects": ["physics"]},
    {"name": "Solar Oven", "subjects": ["physics"], "judges_needed": 3}
  ],
  "judges": [
    {"name": "Ada", "expertise": ["biology"], "limit": 4, "conflicts": ["Kite Lift"]},
    {"name": "Bo", "expertise": ["ecology", "biology"], "limit": 3},
    {"name": "Cy", "expertise": ["physics"], "limit": 3, "conflicts": ["Pendulums"]},
    {"name": "Dee", "expertise": ["physics"], "limit": 3},
    {"name": "Eli", "expertise": ["physics"], "limit": 2}
  ]
}
```

Build the command, and give it the roster:

    stet build
    tmp/main examples/fair.json

```text
Ada: 2 booths (limit 4)
  Bean Sprouts
  Pond Life
Bo: 3 booths (limit 3)
  Bread Mold
  Bean Sprouts
  Pond Life
Cy: 3 booths (limit 3)
  Bread Mold (outside their expertise)
  Kite Lift
  Solar Oven
Dee: 3 booths (limit 3)
  Kite Lift
  Pendulums
  Solar Oven
Eli: 2 booths (limit 2)
  Pendulums
  Solar Oven

Working judges, all linked through shared booths: 5 of 5
Visits outside a judge's expertise: 1 of 13
```

Cy is a physicist, but is sent to Bread Mold. Otherwise the biologists and the physicists would share no
booth. If there's no plan, the answer says what went unmet, and whether the request is proven impossible
or the search gave up.

## Planning again on the day

Save the plan that you hand out:

    tmp/main examples/fair.json --json > tmp/plan.json

Say that Cy leaves after Kite Lift, and by then Ada has seen Bean Sprouts. Move those visits to `done`,
as in examples/plan-so-far.json:

```json
{"judges": [
  {"name":"Ada","done":["Bean Sprouts"],"to_do":["Pond Life"]},
  {"name":"Bo","done":[],"to_do":["Bread Mold","Bean Sprouts","Pond Life"]},
  {"name":"Cy","done":["Kite Lift"],"to_do":["Bread Mold","Solar Oven"]},
  {"name":"Dee","done":[],"to_do":["Kite Lift","Pendulums","Solar Oven"]},
  {"name":"Eli","done":[],"to_do":["Pendulums","Solar Oven"]}
]}
```

In the roster, give Cy a limit of 1, which is as many booths as they did. A no-show would get 0. Then
repair the plan:

    tmp/main examples/fair-after-dropout.json --from examples/plan-so-far.json

```text
Ada: 4 booths (limit 4)
  Bread Mold
  Bean Sprouts (done)
  Pond Life
  Solar Oven (outside their expertise)
Bo: 3 booths (limit 3)
  Bread Mold
  Bean Sprouts
  Pond Life
Cy: 1 booth (limit 1)
  Kite Lift (done)
Dee: 3 booths (limit 3)
  Kite Lift
  Pendulums
  Solar Oven
Eli: 2 booths (limit 2)
  Pendulums
  Solar Oven

Working judges, all linked through shared booths: 5 of 5
Visits outside a judge's expertise: 1 of 13

Changes from the earlier plan: 2 dropped, 2 added
Ada:
  + Bread Mold
  + Solar Oven
Cy:
  - Bread Mold
  - Solar Oven
```

Only Ada and Cy have to be told. Add `--json` to save this plan for the next dropout, but send it to a
new file. The planner never writes to the earlier plan, but the shell's `>` would empty it.

If a student goes home, mark their booth in the roster, leave the conflicts that name it, and repair the
plan in the same way. If they come back, take the mark off.

    {"name": "Solar Oven", "withdrawn": true}

## What's proved, and what's only tested

The proofs are about the library's answers, and not about what the command reads or prints. They show
that an answer is right, but not that you'll get one. None rules out a panic, giving up where there's a
plan, or refusing good input as a repeat.

src/planner/rules.stet defines the rules, and src/planner/explanations.stet defines a true explanation.
A repair applies them to the *judged roster*, where a withdrawn booth that has a done visit is put back
and needs just the judges who have done it. A *draft* is one of the search's tries at a plan, and the
*closest attempt* is the one with the fewest separate panels.

**These are checked on every call.**
- A plan keeps the three rules. Every `Plan` has passed that check for its judged roster, and the check
  is proved to accept exactly the plans that keep them.
- A repaired plan has every done visit.

**These are proved.**
- The list that the library gives each judge has exactly the plan's booths, so it has none of their
  conflicts and is no longer than their limit. It has every booth that they've done, and no other
  withdrawn one.
- The booths that are planned are exactly the unmarked ones and those with a done visit, in the order given.
- If the answer is "impossible", then no plan keeps the rules and the done visits. The booths and numbers
  that explain it are true, apart from the panels of a closest attempt, which are only tested.
- An earlier plan that's still valid comes back with the same visits, unless it's refused for a repeat.
- An earlier plan is refused if a done visit isn't in the roster, or the done visits break a conflict, a
  limit or a booth's listed number. The library's only other refusal is for a repeat.
- The same roster and options give the same first plan. For a repair, the compiler checks that it uses no
  clock, no fresh random numbers and nothing else from outside.
- The search never makes more drafts than it's allowed. If it gives up, it has made them all, and the
  answer holds that number.
- In a roster, no two booths or two judges have exactly the same name, and each conflict names a booth.
  Withdrawn booths count in both.
- Trading booths and recruiting idle judges never break a conflict, a limit or a booth's number, and never
  move a done visit. If they link all the working judges, the draft is a valid plan. Both assume that the
  draft kept those rules to begin with, which is only tested.
- The search only branches on a visit that it hasn't yet decided. It never insists on visits that would
  break a conflict, a limit or a booth's number.

**These are only tested.**
- The search doesn't panic, on thousands of its branches.
- It finds a plan where there is one, and otherwise reports the right obstacle. Both are compared with
  trying every plan on small rosters.
- It never gives up where too few visits are left to join the panels, on thousands of drawn days.
- It keeps [the promise about wings](#the-search), on thousands of fairs that are drawn around a known plan.
- A closest attempt's panels are separate, are each linked, staff every booth and hold every done visit.
- Repeats are found in a roster and in an earlier plan. Every letter is tried in both cases, by English
  and by Turkish rules.
- Marking a booth gives the same answer as deleting it, and never changes why an earlier plan is refused.
  Where a withdrawn booth has a done visit, a plan's `visits` are its `judged_visits()` without that booth.
- A plan has few visits outside a judge's expertise and an even load, and a repair drops few visits. On
  small rosters these are compared with the best plan, and there and on large fairs they're held to today's
  figures. After a no-show at drawn fairs of 120 booths, under 1% of the other judges' visits are dropped.
- The files are read, subjects are matched, and plans, changes and exit codes come out as this page says.

## The finer points

### The command

`--json`, `--from PLAN` and `--max-drafts N` can be combined. With no plan, the answer is always text.

| Exit code | Meaning |
|-|-|
| 0 | A plan was printed. |
| 1 | The request is proven impossible. The output says what can't be met. |
| 2 | The roster, the earlier plan or the command line has a mistake. |
| 3 | The search gave up, and a plan may still exist. It says after how many drafts, and `--max-drafts N` sets that. |
| 4 | The output couldn't be written. |

A fair of 2,000 booths and 1,000 judges takes about 2 seconds and 200 MB, and a repair after a no-show is
about as fast. Time and memory grow with the number of booths times the number of judges, so 5,000 and
2,500 take about 15 seconds and 1.2 GB. A fair with more judges than can be linked takes two or three
times as long.

### Rosters and names

`subjects`, `judges_needed`, `withdrawn`, `expertise` and `conflicts` may be left out. A conflict has to be
a booth's exact name, and an unknown field is refused, so a typo can't silently drop a conflict.

Every booth and judge needs a name, and no two booths or two judges may have the same one. Case,
surrounding spaces and whether an accent was typed as a character of its own don't count in that, or
in matching subjects. Nor do invisible marks, which are Unicode's default-ignorable characters,
wherever they stand. English and Turkish give i different capitals, so in every language i, I, ı and İ
count as one letter. "Sıla" and "Sila" are therefore a repeat.

Names that look alike in other ways stay different, such as "Ada" with a Latin A and with a Cyrillic
one, or "Ann Lee" with another kind of space inside. So a judge who's listed both ways is two judges,
and a conflict of one doesn't cover the other.

### Repairs

- An earlier plan may leave out `done`, `to_do` or a whole judge.
- A done visit always stays, and counts toward the limits, the booths' numbers and the links. That can
  make a request impossible, and then the answer says "given the visits already done".
- Each visit that's left can join two of the done visits' panels at most, and a booth that needs judges
  and has no done visit is a panel of its own. If fewer visits are left than the panels less one, the
  request is called impossible, whatever `--max-drafts` is.
- Dropping few of the visits to do comes before expertise and an even load, so a plan that's still
  valid comes back unchanged. A visit to do that no longer fits the roster, or whose judge or booth
  isn't there under that exact name, is dropped.
- The command refuses a file of another form, an unknown field, a judge who's listed twice, and a booth that's
  twice under one judge, even if an invisible mark tells them apart. It also refuses done visits that
  lack the roster's exact names, or break a conflict, a limit or a booth's number.
- That's so even if a conflict is only found after the visit. Discard that score, erase the visit from
  `done`, and plan again.

### Withdrawn booths

- `withdrawn` is `true` or `false`. The booth's name and other fields are checked either way.
- Nobody is sent to a withdrawn booth. Without `--from`, the answer is the same as if the booth and its
  conflicts were deleted.
- With `--from`, its visits to do are dropped, which frees those judges for other booths. The changes
  list it at its place in the roster's order.
- A done visit there stays, as done. Like any other, it counts toward the judge's limit, the links and the
  totals, and makes the judge a working one. The booth needs just the judges who have done it, and
  explanations count it that way.
- Done visits there are still refused if they break a conflict, a limit or the booth's listed number.

### The search

The planner drafts each booth's judges, and has them trade booths until they're linked. That's nearly
always enough. If it isn't, the planner picks a visit between two groups, and drafts again with and without
it. It stops at its first plan, whatever `--max-drafts` is. Trades are greedy, so a plan may lose more
subject matches than it has to, and a repair may drop more visits.

The problem is NP-hard, so the search can give up even where there's a plan. In trials, that mostly took
dense conflicts. But where nearly every booth needs just one judge, it happened on fairs of 20 booths with
two conflicts to a judge.

A fair is in *wings* if each wing's judges have a conflict with all the other wings. With no option, the
planner plans a fair of up to 40 wings and 2,000 booths whenever floating judges with no conflicts can chain
the wings. That promise doesn't cover judges who also have conflicts inside their own wing, or a repair
with done visits.

The default for `--max-drafts` is a count, and never a clock:

    101 + 10,000,000 / (booths × judges + 100), rounded down

That's 117 for 1,000 booths and 600 judges. Just before the last 100 of those drafts, the planner recruits
idle judges to link its first draft, and then staffs any wings afresh. A repair recruits in every draft, and
leaves the wings until just before the last one. None of that counts as a draft, and a search that
`--max-drafts` stops sooner does without the late steps.

| A fair that it gives up on | Takes about |
|-|-|
| A small one | a few seconds, or most of a minute where each judge has over 100 booths |
| 2,000 booths in 40 wings, with 1,000 judges | 15 seconds |
| The same with 2,400 judges, which is more than can be linked at two to a booth | 3 or 4 minutes |

A larger one takes longer still, up to some 100 times as long as it does with `--max-drafts 1`.

## The library

Add it to a project with `stet add PATH/src/planner fair/planner`, where PATH is this folder.

```stet
import fair/planner
import fair/planner/report
import fair/planner/roster { Booth, Judge, Roster }

fn main() {
  fair = Roster.new(
    [
      Booth { name: "Bread Mold", subjects: ["biology"], judges_needed: 2 },
      Booth { name: "Kite Lift", subjects: ["physics"], judges_needed: 2 },
    ],
    [
      Judge { name: "Ada", expertise: ["biology"], limit: 2, conflicts: ["Kite Lift"] },
      Judge { name: "Bo", expertise: ["biology"], limit: 2 },
      Judge { name: "Cy", expertise: ["physics"], limit: 1 },
    ],
  )

  outcome = planner.plan(fair)
  match outcome {
    :planned(plan) => for assignment in plan.assignments() {
      Console.print("{assignment.judge}: {assignment.booths.join(", ")}")
    }
    :impossible(_) | :gave_up(_, _) => Console.print(report.describe(outcome))
  }
}
```

`:gave_up` holds the separate panels of the closest attempt and the number of drafts that were made.
`:impossible` holds an obstacle, which is the first in this table that applies:

| Obstacle | Meaning |
|-|-|
| `too_few_judges` | Some booths together need more visits than the limits, conflicts and any done visits allow. |
| `cut_off` | No judge can visit both one of these booths and any other. |
| `too_little_overlap` | The booths can link only so many judges, and so few can't make all the visits. |
| `always_split` | Every way to staff the booths leaves separate panels. That's shown by a complete search, by counting the judges who have done a visit, or by counting the visits that are left. |

To plan again, give `replan` the earlier plan as a `Round` for each judge. `rounds_of(plan)` makes them
from a first plan, and `rounds_of(plan, earlier)` from a repaired one. With `fair` as above and
`import fair/planner/rounds { Round, changes }`:

```stet
earlier: List<Round> = [Round { judge: "Ada", done: ["Bread Mold"] }, Round { judge: "Dee", to_do: ["Kite Lift"] }]
repair = planner.replan(fair, earlier)
if repair is :planned(plan) {
  for change in changes(plan, earlier) {
    Console.print("{change.judge} loses {change.dropped} and gains {change.added}")
  }
} else {
  Console.print(report.describe_repair(repair, earlier))
}
```

`replan` fails with a `history.EarlierPlanError` for the mistakes in visits that the command refuses.

To withdraw a booth, give its `Booth` the field `withdrawn: true`. A roster's `booths`, which are the
columns of a plan's `visits`, leave it out. Its `all_booths` has every booth as it was given, so use
those to make one roster from another.

A done visit at a withdrawn booth is in a repaired plan's `assignments()`, rounds and report, but it has
no column in `visits`. For a table that has it, use `judged_visits()`, whose columns are the `booths` of
`judged()`. That's the judged roster, where each such booth is unmarked, so plan again from the plan's
`roster`, and not from that one.
