# Judge planner

A library and a small command that assign a science fair's judges to booths, with enough overlap to
compare everyone's scores. Two judges are *linked* when they share a booth. In every plan:

- no judge has a booth that they have a conflict with, or more booths than their limit
- each booth has exactly the number of judges that it needs, which for a withdrawn booth is just those
  who have done it
- every working judge can be reached from every other through links

Within those rules it prefers judges who know a booth's subject, and after that an even load.

## The command

    stet build
    tmp/main examples/fair.json

It prints each judge's booths, and marks any that are outside their expertise. The roster is JSON:

```json
{
  "judges_per_booth": 2,
  "booths": [
    {"name": "Bread Mold", "subjects": ["biology"]},
    {"name": "Kite Lift", "subjects": ["physics"], "judges_needed": 1}
  ],
  "judges": [
    {"name": "Ada", "expertise": ["biology"], "limit": 2, "conflicts": ["Kite Lift"]},
    {"name": "Bo", "expertise": ["physics"], "limit": 2}
  ]
}
```

`subjects`, `judges_needed`, `expertise` and `conflicts` may be left out. A conflict has to be a
booth's exact name, and an unknown field is refused, so a typo can't silently drop a conflict. A booth
may also be [marked as withdrawn](#withdrawing-a-booth).

Every booth and judge needs a name, and no two booths or two judges may have the same one. Case,
surrounding spaces and whether an accent was typed as a character of its own don't count in that, or
in matching subjects. Nor do invisible marks, which are Unicode's default-ignorable characters,
wherever they stand. English and Turkish give i different capitals, so in every language i, I, ı and İ
count as one letter. "Sıla" and "Sila" are therefore a repeat.

Names that look alike in other ways stay different, such as "Ada" with a Latin A and with a Cyrillic
one, or "Ann Lee" with another kind of space inside. So a judge who's listed both ways is two judges,
and a conflict of one doesn't cover the other.

| Exit code | Meaning |
|-|-|
| 0 | A plan was printed. |
| 1 | The request is proven impossible. The output says what can't be met. |
| 2 | The roster, the earlier plan or the command line has a mistake. |
| 3 | The search gave up, and a plan may still exist. It says after how many drafts, and `--max-drafts N` sets that. |
| 4 | The output couldn't be written. |

A fair of 2,000 booths and 1,000 judges takes about 2 seconds and 200 MB. Both grow with the number
of booths times the number of judges: 5,000 and 2,500 take about 15 seconds and 1.2 GB. A fair
with more judges than can be linked takes two or three times as long.

## Planning again on the day

`--json` prints a plan as JSON in place of the text, and `--from PLAN` repairs such a plan. They
combine with each other and with `--max-drafts`. With no plan, the answer is always text.

Save the plan that you hand out:

    tmp/main examples/fair.json --json > tmp/plan.json

Say that Cy leaves after Kite Lift, and by then Ada has seen Bean Sprouts. Move those visits to `done`,
as in examples/plan-so-far.json. Either list, or a whole judge, may be left out.

```json
{"judges": [
  {"name":"Ada","done":["Bean Sprouts"],"to_do":["Pond Life"]},
  {"name":"Bo","done":[],"to_do":["Bread Mold","Bean Sprouts","Pond Life"]},
  {"name":"Cy","done":["Kite Lift"],"to_do":["Bread Mold","Solar Oven"]},
  {"name":"Dee","done":[],"to_do":["Kite Lift","Pendulums","Solar Oven"]},
  {"name":"Eli","done":[],"to_do":["Pendulums","Solar Oven"]}
]}
```

In the roster, give Cy a limit of 1, which is as many booths as they did. A no-show gets 0. Then plan
again:

    tmp/main examples/fair-after-dropout.json --from examples/plan-so-far.json

```text
Ada: 4 booths (limit 4)
  Bread Mold
  Bean Sprouts (done)
  Pond Life
  Solar Oven (outside their expertise)
Bo: 3 booths (limit 3)
  Bread Mold
  Bean Sprouts
  Pond Life
Cy: 1 booth (limit 1)
  Kite Lift (done)
Dee: 3 booths (limit 3)
  Kite Lift
  Pendulums
  Solar Oven
Eli: 2 booths (limit 2)
  Pendulums
  Solar Oven

Working judges, all linked through shared booths: 5 of 5
Visits outside a judge's expertise: 1 of 13

Changes from the earlier plan: 2 dropped, 2 added
Ada:
  + Bread Mold
  + Solar Oven
Cy:
  - Bread Mold
  - Solar Oven
```

Only Ada and Cy have to be told. Add `--json` to save this plan for the next dropout, but send it to a
new file: the planner never writes PLAN, but the shell's `>` would empty it.

- A done visit always stays, and counts toward the limits, the booths' numbers and the links. That can
  make a request impossible, and then the answer says "given the visits already done".
- Each visit that's left can join two of the done visits' panels at most, and a booth that needs judges
  and has no done visit is a panel of its own. If fewer visits are left than the panels less one, the
  request is called impossible, whatever `--max-drafts` is.
- Dropping few of the visits to do comes before expertise and an even load, so a plan that's still
  valid comes back unchanged. A visit to do that no longer fits the roster, or whose judge or booth
  isn't there under that exact name, is dropped.
- It refuses a file of another form, an unknown field, a judge who's listed twice, and a booth that's
  twice under one judge, even if an invisible mark tells them apart. It also refuses done visits that
  lack the roster's exact names, or break a conflict, a limit or a booth's number.
- That's so even if a conflict is only found after the visit. Discard that score, erase the visit from
  `done`, and plan again.

After a no-show, a fair of 2,000 booths and 1,000 judges is repaired about as fast as it was planned.

## Withdrawing a booth

When a student goes home, mark their booth in the roster, and leave the conflicts that name it:

    {"name": "Solar Oven", "withdrawn": true}

`withdrawn` is `true` or `false`, and `false` if it's left out. If the student comes back, take the mark
off. The booth's name and other fields are checked either way.

- Nobody is sent to a withdrawn booth. Without `--from`, the answer is the same as if the booth and its
  conflicts were deleted.
- With `--from`, its visits to do are dropped, which frees those judges for other booths. The changes
  list it at its place in the roster's order.
- A done visit there stays, as done. Like any other, it counts toward the judge's limit, the links and the
  totals, and makes the judge a working one. The booth needs just the judges who have done it, and
  explanations count it that way.
- Done visits there are still refused if they break a conflict, a limit or the booth's listed number.

## The library

Add it to a project with `stet add PATH/src/planner fair/planner`, where PATH is this folder.

```stet
import fair/planner
import fair/planner/report
import fair/planner/roster { Booth, Judge, Roster }

fn main() {
  fair = Roster.new(
    [
      Booth { name: "Bread Mold", subjects: ["biology"], judges_needed: 2 },
      Booth { name: "Kite Lift", subjects: ["physics"], judges_needed: 2 },
    ],
    [
      Judge { name: "Ada", expertise: ["biology"], limit: 2, conflicts: ["Kite Lift"] },
      Judge { name: "Bo", expertise: ["biology"], limit: 2 },
      Judge { name: "Cy", expertise: ["physics"], limit: 1 },
    ],
  )

  outcome = planner.plan(fair)
  match outcome {
    :planned(plan) => for assignment in plan.assignments() {
      Console.print("{assignment.judge}: {assignment.booths.join(", ")}")
    }
    :impossible(_) | :gave_up(_, _) => Console.print(report.describe(outcome))
  }
}
```

`:gave_up` holds the separate panels of the closest attempt and the number of drafts that were made.
`:impossible` holds an obstacle, which is the first in this table that applies:

| Obstacle | Meaning |
|-|-|
| `too_few_judges` | Some booths together need more visits than the limits, conflicts and any done visits allow. |
| `cut_off` | No judge can visit both one of these booths and any other. |
| `too_little_overlap` | The booths can link only so many judges, and so few can't make all the visits. |
| `always_split` | Every way to staff the booths leaves separate panels. That's shown by a complete search, by counting the judges who have done a visit, or by counting the visits that are left. |

To plan again, give `replan` the earlier plan as a `Round` for each judge. `rounds_of(plan)` makes them
from a first plan, and `rounds_of(plan, earlier)` from a repaired one. With `fair` as above and
`import fair/planner/rounds { Round, changes }`:

```stet
earlier: List<Round> = [Round { judge: "Ada", done: ["Bread Mold"] }, Round { judge: "Dee", to_do: ["Kite Lift"] }]
repair = planner.replan(fair, earlier)
if repair is :planned(plan) {
  for change in changes(plan, earlier) {
    Console.print("{change.judge} loses {change.dropped} and gains {change.added}")
  }
} else {
  Console.print(report.describe_repair(repair, earlier))
}
```

`replan` fails with a `history.EarlierPlanError` for the mistakes in visits that the command refuses.

To withdraw a booth, give its `Booth` the field `withdrawn: true`. A roster's `booths`, which are the
columns of a plan's `visits`, leave it out. Its `all_booths` has every booth as it was given, so use
those to make one roster from another.

A done visit at a withdrawn booth is in a repaired plan's `assignments()`, rounds and report, but it has
no column in `visits`. For a table that has it, use `judged_visits()`, whose columns are the `booths` of
`judged()`. That's the roster with each such booth unmarked, and needing just the judges who have done it,
so plan again from the plan's `roster`, and not from that one.

## How it searches

A minimum-cost flow drafts the booths' judges (staffing.stet). If the draft falls into separate
groups, their judges trade booths until they're linked (linking.stet). If it uses more judges than
the booths can link, the planner does the same with two smaller teams, one picked for expertise and
one for room (team.stet), and keeps the best of the three. That's nearly always enough. If it isn't,
the planner branches on a visit between two groups, and drafts again (planner.stet). If that's slow
to find a plan, it goes back once to the first draft, and recruits idle judges to take a booth from
each group that they can. Failing that, if the fair is in wings, it counts how many visits the floating
judges owe each wing, staffs the booths afresh to match, and links them (wings.stet). Failing that too,
it goes on branching.

A repair is the same search, with the done visits fixed and a cost for each visit that's dropped. Each
of its drafts recruits idle judges, before it makes any trade that drops a visit. Staffing wings afresh
may drop many, so a repair leaves that until the rest has failed.

The problem is NP-hard, so it can give up, even where there's a plan. In trials, that mostly took
dense conflicts. But where nearly every booth needs just one judge, it happened on fairs of 20
booths with two conflicts to a judge. Trades and teams are picked greedily, so a plan may lose more
subject matches than it has to, and a repair may drop more visits.

With no option, it plans a fair of up to 40 wings and 2,000 booths, where each wing's judges have a
conflict with all the other wings, whenever floating judges with no conflicts can chain the wings.
That promise doesn't cover judges who also have conflicts inside their own wing, or a repair with done
visits.

The default for `--max-drafts` is a count, and never a clock:

    101 + 10,000,000 / (booths × judges + 100), rounded down

That's 117 for 1,000 booths and 600 judges. A first plan recruits idle judges and staffs wings afresh
just before the last 100 of those drafts, and a repair staffs wings afresh just before the last one.
That's so whatever `--max-drafts` is, so a search that stops sooner does without them.

The search stops at its first plan, whatever `--max-drafts` is, so only a fair that it gives up on has to
pay for every draft:

| A fair that it gives up on | Takes about |
|-|-|
| A small one | a few seconds, or most of a minute where each judge has over 100 booths |
| 2,000 booths in 40 wings, with 1,000 judges | 15 seconds |
| The same with 2,400 judges, which is more than can be linked at two to a booth | 3 or 4 minutes |

A larger one takes longer still, up to some 100 times as long as it does with `--max-drafts 1`.

## What's proved, and what isn't

The rules are defined in src/planner/rules.stet, and what makes an explanation true is in
src/planner/explanations.stet. In them, a plan's booths are the ones that aren't withdrawn, and any
withdrawn one that has a done visit, which needs as many judges as have done it.

The proofs are about the library's answers, and not about what the command reads or prints. They show
that an answer is right, but not that you'll get one: none rules out a panic, giving up where there's a
plan, or refusing good input as a repeat.

**Checked on every call**
- A plan keeps the three rules at the top of this page. The check is the only way to make a `Plan`,
  and it's proved to accept exactly the plans that keep them.
- A repaired plan has every done visit.

**Proved**
- `assignments()` lists exactly the plan's booths for each judge. So no judge's list has one of their
  conflicts, or is longer than their limit.
- A judge's list has every booth that they've done, and no other withdrawn booth. The booths that are
  planned are exactly the unmarked ones and those with a done visit, in the order given.
- If the answer is "impossible", for any of the four reasons, then no plan for that roster keeps the
  rules and any done visits. Visits to do play no part in that.
- An earlier plan that's still valid comes back with the same visits, unless it's refused for a repeat.
- An earlier plan is refused if a done visit isn't in the roster, or the done visits break a conflict, a
  limit or a booth's listed number. The library's only other refusal is for a repeat.
- The booths and numbers in `too_few_judges`, `cut_off` and `too_little_overlap` are true of the
  roster, with any done visits kept. The panels of a closest attempt are only tested.
- The same roster and options give the same outcome. That's proved of a first plan. For a repair, the
  compiler checks that it uses no clock, no fresh random numbers and nothing else from outside.
- The search never makes more drafts than it's allowed. If it gives up, it has made them all, and the
  answer holds that number. A draft counts as one with its trades, smaller teams and recruits, and
  staffing wings afresh counts with the draft that follows it.
- In a `Roster`, no two booths or two judges have exactly the same name, and each conflict names a
  booth. Withdrawn booths count in both.
- Trading booths and recruiting idle judges never break a conflict, a limit or a booth's number, and
  never move a done visit. If they link all the working judges, the draft is a valid plan. Both assume
  that the flow's draft kept those rules to begin with, which is only tested.
- When the search tries a visit both ways, with it and without it, that visit is one it hadn't yet
  decided. It never insists on visits that would break a conflict, a limit or a booth's number.

**Only tested**
- That the search doesn't panic. It would if the flow gave a wrong draft or a wrong shortage, or if a
  group had no way out but wasn't found to be cut off. The tests check thousands of its branches.
- That it finds a plan where there is one, and reports the first obstacle in the table's order. Both
  are compared with trying every plan on small rosters.
- That it never gives up where too few visits are left to join the panels. That's tried on thousands of
  drawn days. When it does call such a day impossible, that's proved true, as above.
- That it plans fairs of up to 40 wings, with as few floating judges as can chain them. Thousands are
  drawn around a known plan, with any subjects, expertise, needs and limits. It may still give up on a
  tight fair whose judges also have conflicts inside their own wing, or on a repair with done visits.
- That a roster's names are refused when they differ only in case, surrounding spaces or invisible
  marks. Every letter is tried in both cases, by English and by Turkish rules.
- That an earlier plan's repeats are found: a judge who's listed twice, or a booth that's twice under
  one judge.
- That the closest attempt's panels are separate, are each linked, and staff every booth, and that
  each done visit is inside one.
- That marking a booth gives the same answer as deleting it and its conflicts. That's compared on
  thousands of drawn rosters, with every kind of answer, and on one large fair.
- That a mark never changes the reason for refusing an earlier plan. Where a withdrawn booth has a done
  visit, that a plan's `visits` are its `judged_visits()` without that booth.
- How few visits a repair drops. On small rosters that's compared with trying every plan, and held to
  today's figures. After a no-show at drawn fairs of 120 booths, it's under 1% of the other judges'.
- The preferences. On small rosters the flow's draft is compared with the best staffing, each trade
  with the best trade, and the final plan with the best plan. The final plan isn't always the best,
  so there and on large fairs the tests hold its misses and load to today's figures. On drawn fairs
  with no conflicts and experts to spare, each further subject may cost at most one swap.
- Reading the files, matching subjects, listing the changes, marking visits as done, printing and the
  exit codes.
