#!/usr/bin/env python3
# Runs the built program on large fairs, and checks the rules on what it prints.
import json
import math
import os
import random
import re
import resource
import subprocess


def make_fair(booth_count, judge_count, judges_per_booth, limit):
    rng = random.Random(1)
    names = [f"Booth {n}" for n in range(booth_count)]
    return {
        "judges_per_booth": judges_per_booth,
        "booths": [{"name": name, "subjects": [f"s{rng.randrange(20)}"]} for name in names],
        "judges": [
            {
                "name": f"Judge {n}",
                "expertise": [f"s{rng.randrange(20)}"],
                "limit": limit,
                "conflicts": rng.sample(names, booth_count // 20),
            }
            for n in range(judge_count)
        ],
    }


# Each wing is two booths with two judges of their own. A floating judge can join any two wings.
def make_wings(wing_count, floater_count):
    names = [f"Booth {n}" for n in range(2 * wing_count)]
    conflicts = [names[: n // 2 * 2] + names[n // 2 * 2 + 2 :] for n in range(len(names))]
    return {
        "judges_per_booth": 2,
        "booths": [{"name": name} for name in names],
        "judges": [
            {"name": f"Judge {n}", "limit": 2, "conflicts": booths}
            for n, booths in enumerate(conflicts + [[]] * floater_count)
        ],
    }


# Each wing has its own subject, and judges who have a conflict with every other wing. It's given as
# its number of booths, the judges that each needs, its number of judges, and their limit.
def make_subject_wings(wings, floaters):
    names = [f"Booth {n}" for n in range(sum(wing[0] for wing in wings))]
    booths, judges = [], []
    for w, (booth_count, need, judge_count, limit) in enumerate(wings):
        start, end = len(booths), len(booths) + booth_count
        booths += [{"name": name, "subjects": [f"s{w}"], "judges_needed": need} for name in names[start:end]]
        judges += [{"expertise": [f"s{w}"], "limit": limit, "conflicts": names[:start] + names[end:]}] * judge_count
    judges += [{"expertise": [], "limit": limit, "conflicts": []} for limit in floaters]
    return {
        "judges_per_booth": 1,
        "booths": booths,
        "judges": [{"name": f"Judge {n}", **judge} for n, judge in enumerate(judges)],
    }


# Each wing has as many judges as booths, and each booth and judge has two visits. So with a floater
# between each wing and the next, the only plans are one long chain.
def make_chain_wings(wing_count, wing_size, has_subjects):
    fair = make_subject_wings([(wing_size, 2, wing_size, 2)] * wing_count, [2] * (wing_count - 1))
    if has_subjects:
        for judge in fair["judges"]:
            judge["expertise"] = judge["expertise"] or ["s0"]
    else:
        for booth in fair["booths"]:
            booth["subjects"] = []
        for judge in fair["judges"]:
            judge["expertise"] = []
    return fair


def make_large_wings(wing_count, wing_judges, limit, floaters):
    return make_subject_wings([(50, 3, wing_judges, limit)] * wing_count, floaters)


# Each wing's judges can staff it, and up to `most_spare` of them aren't needed for that. There are
# just enough floaters to chain the wings.
def draw_wings(rng, most_booths, most_spare):
    wings = []
    for _ in range(rng.randint(30, 40)):
        booth_count, need, limit = rng.randint(1, most_booths), rng.randint(2, 4), rng.randint(2, 10)
        fewest = math.ceil(booth_count * need / min(limit, booth_count))
        wings.append((booth_count, need, fewest + rng.randint(0, most_spare), limit))
    floaters, unlinked = [], len(wings) - 1
    while unlinked > 0:
        links = min(rng.choice([1, 1, 2, 7]), unlinked)
        floaters.append(links + 1)
        unlinked -= links
    fair = make_subject_wings(wings, floaters)
    rng.shuffle(fair["booths"])
    rng.shuffle(fair["judges"])
    return fair


def run(fair, *options):
    with open("fair.json", "w") as file:
        json.dump(fair, file)
    return subprocess.run(
        [os.environ["PROGRAM"], "fair.json", *options], capture_output=True, text=True, timeout=120
    )


def read_rounds(output):
    rounds = {}
    for line in output.split("\n\n")[0].splitlines():
        if line.startswith("  "):
            booths.append(re.match(r"  (Booth \d+)", line)[1])
        else:
            booths = rounds[line.split(":")[0]] = []
    return rounds


# Returns the number of visits outside a judge's expertise, having checked that each one is marked.
def count_misses(fair, rounds, output):
    subjects = {booth["name"]: booth["subjects"] for booth in fair["booths"]}
    misses = [
        booth
        for judge in fair["judges"]
        for booth in rounds[judge["name"]]
        if subjects[booth] and not set(subjects[booth]) & set(judge["expertise"])
    ]
    assert re.findall(r"  (Booth \d+) \(outside their expertise\)", output) == misses
    loads = [len(booths) for booths in rounds.values() if booths]
    assert output.splitlines()[-2:] == [
        f"Working judges, all linked through shared booths: {len(loads)} of {len(rounds)}",
        f"Visits outside a judge's expertise: {len(misses)} of {sum(loads)}",
    ], output[-200:]
    return len(misses)


def expect_valid(fair, rounds):
    panels = {booth["name"]: set() for booth in fair["booths"]}
    for judge in fair["judges"]:
        booths = rounds[judge["name"]]
        assert len(set(booths)) == len(booths) <= judge["limit"], judge["name"]
        assert not set(booths) & set(judge["conflicts"]), judge["name"]
        for booth in booths:
            panels[booth].add(judge["name"])
    for booth in fair["booths"]:
        assert len(panels[booth["name"]]) == booth.get("judges_needed", fair["judges_per_booth"]), booth

    unreached = {judge for judge, booths in rounds.items() if booths}
    waiting = [unreached.pop()]
    while waiting:
        for booth in rounds[waiting.pop()]:
            waiting += panels[booth] & unreached
            unreached -= panels[booth]
    assert not unreached, unreached


# The two bounds are what the planner reaches today. Lower them when it improves.
def expect_plan(fair, most_misses, most_squared_load=math.inf):
    result = run(fair)
    assert result.returncode == 0, result.stdout[:500] + result.stderr
    rounds = read_rounds(result.stdout)
    expect_valid(fair, rounds)
    misses = count_misses(fair, rounds, result.stdout)
    squared_load = sum(len(booths) ** 2 for booths in rounds.values())
    assert misses <= most_misses and squared_load <= most_squared_load, (misses, squared_load)


def draw_school_fair(rng):
    names = [f"Booth {n}" for n in range(120)]
    subjects = [f"s{n}" for n in range(8)]
    return {
        "judges_per_booth": 3,
        "booths": [{"name": name, "subjects": [rng.choice(subjects)]} for name in names],
        "judges": [
            {
                "name": f"Judge {n}",
                "expertise": rng.sample(subjects, rng.randint(1, 2)),
                "limit": rng.randint(6, 12),
                "conflicts": rng.sample(names, rng.randint(1, 4)),
            }
            for n in range(45)
        ],
    }


# Also returns the processor time that the run took, which other work on the machine hardly changes.
def timed_run(fair, *options):
    before = resource.getrusage(resource.RUSAGE_CHILDREN)
    result = run(fair, *options)
    after = resource.getrusage(resource.RUSAGE_CHILDREN)
    return result, after.ru_utime + after.ru_stime - before.ru_utime - before.ru_stime


# Plans a fair, and repairs the plan after a no-show. Returns how many visits the other judges had, how
# many of those were dropped, and the two runs' times, or None if either request is impossible.
def repair_no_show(rng, fair, may_leave=lambda judge: True):
    first, first_time = timed_run(fair, "--json")
    if first.returncode == 1:
        return None
    with open("plan.json", "w") as file:
        file.write(first.stdout)
    before = {judge["name"]: judge["to_do"] for judge in json.loads(first.stdout)["judges"]}
    absent = rng.choice([judge for judge in fair["judges"] if before[judge["name"]] and may_leave(judge)])
    absent["limit"] = 0
    del before[absent["name"]]

    second, second_time = timed_run(fair, "--json", "--from", "plan.json")
    if second.returncode == 1:
        assert second.stdout == run(fair).stdout, second.stdout[:500]
        return None
    assert second.returncode == 0, second.stdout[:500] + second.stderr
    after = {judge["name"]: judge["to_do"] for judge in json.loads(second.stdout)["judges"]}
    expect_valid(fair, after)
    assert read_rounds(run(fair, "--from", "plan.json").stdout) == after, "--json changed the plan"
    dropped = sum(len(set(booths) - set(after[judge])) for judge, booths in before.items())
    return sum(map(len, before.values())), dropped, first_time, second_time


# As large as the biggest international fairs.
expect_plan(make_fair(2000, 1000, judges_per_booth=4, limit=10), most_misses=160, most_squared_load=65326)
# With nothing to spare, so the only plans are one long chain of judges.
expect_plan(make_fair(1000, 1001, judges_per_booth=2, limit=2), most_misses=163, most_squared_load=3998)
# With three times as many judges as can be linked.
expect_plan(make_fair(500, 1500, judges_per_booth=2, limit=3), most_misses=19, most_squared_load=1998)

# In wings that only the floaters can link.
expect_plan(make_large_wings(20, wing_judges=30, limit=8, floaters=[8] * 10), most_misses=22, most_squared_load=14966)
expect_plan(make_large_wings(20, wing_judges=30, limit=8, floaters=[2] * 19), most_misses=38, most_squared_load=14734)
expect_plan(make_large_wings(40, wing_judges=25, limit=10, floaters=[8] * 10), most_misses=45, most_squared_load=35850)
expect_plan(make_large_wings(40, wing_judges=25, limit=6, floaters=[2] * 39), most_misses=78, most_squared_load=35298)

# Whatever the wings are like, there's a plan, and only the floaters' visits are misses.
rng = random.Random(2)
for most_booths in [2, 10, 50]:
    for most_spare in [0, 3, 25]:
        drawn = draw_wings(rng, most_booths, most_spare)
        expect_plan(drawn, most_misses=sum(judge["limit"] for judge in drawn["judges"] if not judge["expertise"]))

# Here no subject keeps the floaters from being used up inside a wing.
expect_plan(make_chain_wings(5, 3, has_subjects=False), most_misses=0)
expect_plan(make_chain_wings(40, 3, has_subjects=False), most_misses=0)
expect_plan(make_chain_wings(40, 3, has_subjects=True), most_misses=77)
expect_plan(make_chain_wings(40, 50, has_subjects=False), most_misses=0)

# A repair has the same way out, once its other drafts have failed.
chain = make_chain_wings(40, 3, has_subjects=True)
with open("plan.json", "w") as file:
    json.dump({"judges": [{"name": "Judge 0", "done": ["Booth 0"], "to_do": ["Booth 1"]}]}, file)
repaired = run(chain, "--from", "plan.json")
assert repaired.returncode == 0 and "  Booth 0 (done)" in repaired.stdout, repaired.stdout[:500]
expect_valid(chain, read_rounds(repaired.stdout))

# Each run is a new process, with its own addresses and clock, and many of these plans would tie.
repeated = make_fair(200, 300, judges_per_booth=2, limit=3)
outputs = {run(repeated).stdout for _ in range(5)}
assert len(outputs) == 1 and "all linked" in outputs.pop(), "the same roster gave different plans"

short = run(make_fair(2000, 1000, judges_per_booth=3, limit=5))
assert short.returncode == 1 and "only 5000 of the 6000 visits" in short.stdout, short.stdout[:500]

# With one floater too few, and too many branches to show it, the search has to stop by itself.
wings = make_wings(12, floater_count=10)
endless = run(wings)
assert endless.returncode == 3 and "gave up after 11018 drafts." in endless.stdout, endless.stdout + endless.stderr
booths, judges = re.findall(r"Booth \d+", endless.stdout), re.findall(r"Judge \d+", endless.stdout)
assert sorted(booths) == sorted(booth["name"] for booth in wings["booths"]), endless.stdout
assert len(judges) == len(set(judges)) and "had 2 panels" in endless.stdout, endless.stdout

# Here the floaters are recruited before the 18th draft, and come closer than any branch by then.
near = run(make_large_wings(20, wing_judges=30, limit=8, floaters=[2] * 18), "--max-drafts", "18")
assert near.returncode == 3 and "after 18 drafts." in near.stdout and "had 2 panels" in near.stdout, near.stdout[:500]

# After a no-show, under 1% of the other judges' visits are dropped.
rng = random.Random(3)
repairs = [repair for _ in range(50) if (repair := repair_no_show(rng, draw_school_fair(rng)))]
visits, dropped, _, _ = map(sum, zip(*repairs))
assert len(repairs) >= 45 and 100 * dropped < visits, (len(repairs), dropped, visits)

# A large repair takes at most twice as long as the first plan, even if it's a floater who's missing.
for fair, may_leave in [
    (make_fair(2000, 1000, judges_per_booth=3, limit=9), lambda judge: True),
    (make_large_wings(40, wing_judges=25, limit=6, floaters=[2] * 40), lambda judge: not judge["expertise"]),
]:
    _, dropped, first_time, second_time = repair_no_show(rng, fair, may_leave)
    assert dropped == 0 and second_time <= 2 * first_time, (dropped, first_time, second_time)

# Marking a tenth of a large fair's booths is the same as deleting them, in a first plan and a repair.
marked = make_fair(2000, 1000, judges_per_booth=3, limit=9)
with open("plan.json", "w") as file:
    file.write(run(marked, "--json").stdout)
for booth in marked["booths"][::10]:
    booth["withdrawn"] = True
gone = {booth["name"] for booth in marked["booths"][::10]}
deleted = {
    **marked,
    "booths": [booth for booth in marked["booths"] if booth["name"] not in gone],
    "judges": [
        {**judge, "conflicts": [name for name in judge["conflicts"] if name not in gone]} for judge in marked["judges"]
    ],
}
for options in [[], ["--from", "plan.json", "--json"]]:
    result = run(marked, *options)
    assert result.returncode == 0 and result.stdout == run(deleted, *options).stdout, options

# With half of the day's visits done, those at the marked booths stay, and nothing is added there.
with open("plan.json") as file:
    day = json.load(file)
for judge in day["judges"]:
    judge["done"] = [booth for booth in judge["to_do"] if rng.random() < 0.5]
    judge["to_do"] = [booth for booth in judge["to_do"] if booth not in judge["done"]]
with open("plan.json", "w") as file:
    json.dump(day, file)
result = run(marked, "--from", "plan.json", "--json")
assert result.returncode == 0, result.stdout[:500] + result.stderr
after = json.loads(result.stdout)["judges"]
assert [judge["done"] for judge in after] == [judge["done"] for judge in day["judges"]]
assert not any(gone.intersection(judge["to_do"]) for judge in after)
for booth in marked["booths"][::10]:
    booth["judges_needed"] = sum(booth["name"] in judge["done"] for judge in after)
expect_valid(marked, {judge["name"]: judge["done"] + judge["to_do"] for judge in after})
