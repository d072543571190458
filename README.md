# Judge planner

A library and a small command that assign a science fair's judges to booths, with enough overlap to
compare everyone's scores. Two judges are *linked* when they share a booth. In every plan:

- no judge has a booth that they have a conflict with, or more booths than their limit
- each booth has exactly the number of judges that it needs
- every working judge can be reached from every other through links

Within those rules it prefers judges who know a booth's subject, and after that an even load.

## The command

    stet build
    tmp/main examples/fair.json

It prints each judge's booths, and marks any that are outside their expertise. The roster is JSON:

```json
{
  "judges_per_booth": 2,
  "booths": [
    {"name": "Bread Mold", "subjects": ["biology"]},
    {"name": "Kite Lift", "subjects": ["physics"], "judges_needed": 1}
  ],
  "judges": [
    {"name": "Ada", "expertise": ["biology"], "limit": 2, "conflicts": ["Kite Lift"]},
    {"name": "Bo", "expertise": ["physics"], "limit": 2}
  ]
}
```

`subjects`, `judges_needed`, `expertise` and `conflicts` may be left out. A conflict has to be a
booth's exact name, and an unknown field is refused, so a typo can't silently drop a conflict.

| Exit code | Meaning |
|-|-|
| 0 | A plan was printed. |
| 1 | The request is proven impossible. The output says what can't be met. |
| 2 | The roster or the command line has a mistake. |
| 3 | The search gave up, and a plan may still exist. `--max-drafts N` sets how long it tries. |
| 4 | The output couldn't be written. |

A fair of 2,000 booths and 1,000 judges takes about 2 seconds and 200 MB. Both grow with the number
of booths times the number of judges: 5,000 and 2,500 take about 15 seconds and 1.2 GB.

## The library

Add it to a project with `stet add PATH/src/planner fair/planner`, where PATH is this folder.

```stet
import fair/planner
import fair/planner/report
import fair/planner/roster { Booth, Judge, Roster }

fn main() {
  fair = Roster.new(
    [
      Booth { name: "Bread Mold", subjects: ["biology"], judges_needed: 2 },
      Booth { name: "Kite Lift", subjects: ["physics"], judges_needed: 2 },
    ],
    [
      Judge { name: "Ada", expertise: ["biology"], limit: 2, conflicts: ["Kite Lift"] },
      Judge { name: "Bo", expertise: ["biology"], limit: 2 },
      Judge { name: "Cy", expertise: ["physics"], limit: 1 },
    ],
  )

  outcome = planner.plan(fair)
  match outcome {
    :planned(plan) => for assignment in plan.assignments() {
      Console.print("{assignment.judge}: {assignment.booths.join(", ")}")
    }
    :impossible(_) | :gave_up(_) => Console.print(report.describe(outcome))
  }
}
```

`:gave_up` holds the separate panels of the closest attempt, and `:impossible` holds an obstacle:

| Obstacle | Meaning |
|-|-|
| `too_few_judges` | Some booths together need more visits than the limits and conflicts allow. |
| `cut_off` | No judge can visit both one of these booths and any other. |
| `too_little_overlap` | The booths can link only so many judges, and so few can't make all the visits. |
| `always_split` | A complete search showed that every way to staff the booths leaves separate panels. |

## How it searches

A minimum-cost flow drafts the booths' judges (staffing.stet). If the draft falls into separate
groups, their judges trade booths until they're linked (linking.stet). That's nearly always enough.
If it isn't, the planner branches on a visit between two groups, and drafts again (planner.stet).
The problem is NP-hard, so it can give up. In trials, that happened only with dense conflicts, and
mostly where many booths needed just one judge. Trades are greedy, so a plan may lose more subject
matches than it has to.

## What's proved, and what isn't

The rules are defined in src/planner/rules.stet.

- **Checked on every call:** a plan keeps the three rules at the top of this page. The check is
  proved to pass nothing that breaks them, and it's the only way to make a `Plan`. That the search
  only offers it plans that pass is tested, and one that failed would stop the program.
- **Proved:** `assignments()` lists exactly the plan's booths for each judge. So no judge's list has
  one of their conflicts, or is longer than their limit.
- **Proved:** if the answer is "impossible", for any of the four reasons, then no plan for that
  roster keeps the rules.
- **Only tested:** that the search finds a plan where there is one, which is compared with trying
  every plan on small rosters; the preferences for expertise and an even load; the names and numbers
  in an explanation; reading the roster's file; and printing.
