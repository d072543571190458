#!/usr/bin/env python3
# Runs the built program on large fairs, and checks the rules on what it prints. The checks share no
# files and no random numbers, so any can be run alone: PROGRAM=tmp/main test/large.py [CHECK...]
import collections
import json
import math
import os
import random
import re
import resource
import subprocess
import sys
import tempfile


def make_fair(booth_count, judge_count, judges_per_booth, limit):
    rng = random.Random(1)
    names = [f"Booth {n}" for n in range(booth_count)]
    return {
        "judges_per_booth": judges_per_booth,
        "booths": [{"name": name, "subjects": [f"s{rng.randrange(20)}"]} for name in names],
        "judges": [
            {
                "name": f"Judge {n}",
                "expertise": [f"s{rng.randrange(20)}"],
                "limit": limit,
                "conflicts": rng.sample(names, booth_count // 20),
            }
            for n in range(judge_count)
        ],
    }


# A wing's number of booths, the judges that each needs, its number of judges, and their limit.
Wing = collections.namedtuple("Wing", "booths need judges limit")


# Each wing's judges have a conflict with every other wing, and know its subject, if it has one. The floaters
# come last. They have no conflicts, and these limits.
def make_fair_in_wings(wings, floaters, has_subjects=True, floater_expertise=()):
    names = [f"Booth {n}" for n in range(sum(wing.booths for wing in wings))]
    booths, judges = [], []
    for w, wing in enumerate(wings):
        start, end = len(booths), len(booths) + wing.booths
        subjects = [f"s{w}"] if has_subjects else []
        booths += [{"name": name, "subjects": subjects, "judges_needed": wing.need} for name in names[start:end]]
        judges += [{"expertise": subjects, "limit": wing.limit, "conflicts": names[:start] + names[end:]}] * wing.judges
    judges += [{"expertise": list(floater_expertise), "limit": limit, "conflicts": []} for limit in floaters]
    return {
        "judges_per_booth": 1,
        "booths": booths,
        "judges": [{"name": f"Judge {n}", **judge} for n, judge in enumerate(judges)],
    }


def large_wing(judges, limit):
    return Wing(booths=50, need=3, judges=judges, limit=limit)


# Each booth and judge has two visits. So with a floater between each such wing and the next, the only plans
# are one long chain.
def tight_wing(booths):
    return Wing(booths=booths, need=2, judges=booths, limit=2)


# Each wing's judges can staff it, and up to `most_spare` of them aren't needed for that. There are
# just enough floaters to chain the wings.
def draw_fair_in_wings(rng, most_booths, most_spare):
    wings = []
    for _ in range(rng.randint(30, 40)):
        booth_count, need, limit = rng.randint(1, most_booths), rng.randint(2, 4), rng.randint(2, 10)
        fewest = math.ceil(booth_count * need / min(limit, booth_count))
        wings.append(Wing(booth_count, need, fewest + rng.randint(0, most_spare), limit))
    floaters, unlinked = [], len(wings) - 1
    while unlinked > 0:
        links = min(rng.choice([1, 1, 2, 7]), unlinked)
        floaters.append(links + 1)
        unlinked -= links
    fair = make_fair_in_wings(wings, floaters)
    rng.shuffle(fair["booths"])
    rng.shuffle(fair["judges"])
    return fair


# `earlier` is the text of a plan to repair.
def run(fair, *options, earlier=None):
    with tempfile.TemporaryDirectory(dir=".") as folder:
        with open(f"{folder}/fair.json", "w") as file:
            json.dump(fair, file)
        if earlier is not None:
            with open(f"{folder}/plan.json", "w") as file:
                file.write(earlier)
            options += ("--from", f"{folder}/plan.json")
        command = [os.environ["PROGRAM"], f"{folder}/fair.json", *options]
        return subprocess.run(command, capture_output=True, text=True, timeout=120)


def read_rounds(output):
    rounds = {}
    for line in output.split("\n\n")[0].splitlines():
        if line.startswith("  "):
            booths.append(re.match(r"  (Booth \d+)", line)[1])
        else:
            booths = rounds[line.split(":")[0]] = []
    return rounds


# Returns the number of visits outside a judge's expertise, having checked that each one is marked.
def count_misses(fair, rounds, output):
    subjects = {booth["name"]: booth["subjects"] for booth in fair["booths"]}
    misses = [
        booth
        for judge in fair["judges"]
        for booth in rounds[judge["name"]]
        if subjects[booth] and not set(subjects[booth]) & set(judge["expertise"])
    ]
    assert re.findall(r"  (Booth \d+) \(outside their expertise\)", output) == misses
    loads = [len(booths) for booths in rounds.values() if booths]
    assert output.splitlines()[-2:] == [
        f"Working judges, all linked through shared booths: {len(loads)} of {len(rounds)}",
        f"Visits outside a judge's expertise: {len(misses)} of {sum(loads)}",
    ], output[-200:]
    return len(misses)


def expect_valid(fair, rounds):
    panels = {booth["name"]: set() for booth in fair["booths"]}
    for judge in fair["judges"]:
        booths = rounds[judge["name"]]
        assert len(set(booths)) == len(booths) <= judge["limit"], judge["name"]
        assert not set(booths) & set(judge["conflicts"]), judge["name"]
        for booth in booths:
            panels[booth].add(judge["name"])
    for booth in fair["booths"]:
        assert len(panels[booth["name"]]) == booth.get("judges_needed", fair["judges_per_booth"]), booth

    unreached = {judge for judge, booths in rounds.items() if booths}
    waiting = [unreached.pop()]
    while waiting:
        for booth in rounds[waiting.pop()]:
            waiting += panels[booth] & unreached
            unreached -= panels[booth]
    assert not unreached, unreached


# The two bounds are what the planner reaches today. Lower them when it improves.
def expect_plan(fair, most_misses, most_squared_load=math.inf):
    result = run(fair)
    assert result.returncode == 0, result.stdout[:500] + result.stderr
    rounds = read_rounds(result.stdout)
    expect_valid(fair, rounds)
    misses = count_misses(fair, rounds, result.stdout)
    squared_load = sum(len(booths) ** 2 for booths in rounds.values())
    assert misses <= most_misses and squared_load <= most_squared_load, (misses, squared_load)


def draw_school_fair(rng):
    names = [f"Booth {n}" for n in range(120)]
    subjects = [f"s{n}" for n in range(8)]
    return {
        "judges_per_booth": 3,
        "booths": [{"name": name, "subjects": [rng.choice(subjects)]} for name in names],
        "judges": [
            {
                "name": f"Judge {n}",
                "expertise": rng.sample(subjects, rng.randint(1, 2)),
                "limit": rng.randint(6, 12),
                "conflicts": rng.sample(names, rng.randint(1, 4)),
            }
            for n in range(45)
        ],
    }


# Also returns the processor time that the run took, which other work on the machine hardly changes.
def timed_run(fair, *options, earlier=None):
    before = resource.getrusage(resource.RUSAGE_CHILDREN)
    result = run(fair, *options, earlier=earlier)
    after = resource.getrusage(resource.RUSAGE_CHILDREN)
    return result, after.ru_utime + after.ru_stime - before.ru_utime - before.ru_stime


# Plans a fair, and repairs the plan after a no-show, whom `pick` names from the working judges. Returns how
# many visits the other judges had, how many of those were dropped, and the two runs' times, or None if
# either request is impossible.
def repair_no_show(fair, pick):
    first, first_time = timed_run(fair, "--json")
    if first.returncode == 1:
        return None
    before = {judge["name"]: judge["to_do"] for judge in json.loads(first.stdout)["judges"]}
    absent = pick([name for name, booths in before.items() if booths])
    assert before.pop(absent), f"{absent} had no booths"
    fair = {**fair, "judges": [{**judge, "limit": 0} if judge["name"] == absent else judge for judge in fair["judges"]]}

    second, second_time = timed_run(fair, "--json", earlier=first.stdout)
    if second.returncode == 1:
        assert second.stdout == run(fair).stdout, second.stdout[:500]
        return None
    assert second.returncode == 0, second.stdout[:500] + second.stderr
    after = {judge["name"]: judge["to_do"] for judge in json.loads(second.stdout)["judges"]}
    expect_valid(fair, after)
    assert read_rounds(run(fair, earlier=first.stdout).stdout) == after, "--json changed the plan"
    dropped = sum(len(set(booths) - set(after[judge])) for judge, booths in before.items())
    return sum(map(len, before.values())), dropped, first_time, second_time


# Plans a large fair, and then withdraws every tenth booth. Returns the fair, the plan and those booths' names.
def withdraw_after_planning():
    fair = make_fair(2000, 1000, judges_per_booth=3, limit=9)
    plan = run(fair, "--json").stdout
    for booth in fair["booths"][::10]:
        booth["withdrawn"] = True
    return fair, plan, {booth["name"] for booth in fair["booths"][::10]}


CHECKS = {}


def check(function):
    CHECKS[function.__name__] = function
    return function


# As large as the biggest international fairs.
@check
def plans_the_largest_fair():
    expect_plan(make_fair(2000, 1000, judges_per_booth=4, limit=10), most_misses=160, most_squared_load=65326)


# The only plans are one long chain of judges.
@check
def plans_with_nothing_to_spare():
    expect_plan(make_fair(1000, 1001, judges_per_booth=2, limit=2), most_misses=163, most_squared_load=3998)


@check
def plans_with_three_times_as_many_judges_as_can_be_linked():
    expect_plan(make_fair(500, 1500, judges_per_booth=2, limit=3), most_misses=19, most_squared_load=1998)


@check
def plans_large_wings():
    for wings, floaters, most_misses, most_squared_load in [
        ([large_wing(judges=30, limit=8)] * 20, [8] * 10, 22, 14966),
        ([large_wing(judges=30, limit=8)] * 20, [2] * 19, 38, 14734),
        ([large_wing(judges=25, limit=10)] * 40, [8] * 10, 45, 35850),
        ([large_wing(judges=25, limit=6)] * 40, [2] * 39, 78, 35298),
    ]:
        expect_plan(make_fair_in_wings(wings, floaters), most_misses, most_squared_load)


# Whatever the wings are like, there's a plan, and only the floaters' visits are misses.
@check
def plans_drawn_wings():
    rng = random.Random(2)
    for most_booths in [2, 10, 50]:
        for most_spare in [0, 3, 25]:
            fair = draw_fair_in_wings(rng, most_booths, most_spare)
            expect_plan(fair, most_misses=sum(judge["limit"] for judge in fair["judges"] if not judge["expertise"]))


# Here no subject keeps the floaters from being used up inside a wing.
@check
def plans_wings_that_have_to_be_one_chain():
    expect_plan(make_fair_in_wings([tight_wing(3)] * 5, [2] * 4, has_subjects=False), most_misses=0)
    expect_plan(make_fair_in_wings([tight_wing(3)] * 40, [2] * 39, has_subjects=False), most_misses=0)
    expect_plan(make_fair_in_wings([tight_wing(3)] * 40, [2] * 39, floater_expertise=["s0"]), most_misses=77)
    expect_plan(make_fair_in_wings([tight_wing(50)] * 40, [2] * 39, has_subjects=False), most_misses=0)


# Each run is a new process, with its own addresses and clock, and many of these plans would tie.
@check
def gives_the_same_plan_every_time():
    fair = make_fair(200, 300, judges_per_booth=2, limit=3)
    outputs = {run(fair).stdout for _ in range(5)}
    assert len(outputs) == 1 and "all linked" in outputs.pop(), "the same roster gave different plans"


@check
def explains_a_large_shortage():
    result = run(make_fair(2000, 1000, judges_per_booth=3, limit=5))
    assert result.returncode == 1 and "only 5000 of the 6000 visits" in result.stdout, result.stdout[:500]


# There's one floater too few, and too many branches to show it.
@check
def gives_up_by_itself():
    fair = make_fair_in_wings([tight_wing(2)] * 12, [2] * 10, has_subjects=False)
    result = run(fair)
    assert result.returncode == 3 and "gave up after 11018 drafts." in result.stdout, result.stdout + result.stderr
    booths, judges = re.findall(r"Booth \d+", result.stdout), re.findall(r"Judge \d+", result.stdout)
    assert sorted(booths) == sorted(booth["name"] for booth in fair["booths"]), result.stdout
    assert len(judges) == len(set(judges)) and "had 2 panels" in result.stdout, result.stdout


# A withdrawn booth only counts, toward the default number of drafts and in a panel, once a judge has done it.
@check
def gives_up_sooner_with_a_done_visit_at_a_withdrawn_booth():
    fair = make_fair_in_wings([tight_wing(2)] * 12, [2] * 10, has_subjects=False)
    fair["booths"].append({"name": "Oven", "judges_needed": 2, "withdrawn": True})
    fair["judges"][0]["limit"] = 3
    for state, drafts in [("done", 10627), ("to_do", 11018)]:
        result = run(fair, earlier=json.dumps({"judges": [{"name": "Judge 0", state: ["Oven"]}]}))
        assert result.returncode == 3, result.stdout + result.stderr
        assert result.stdout.startswith(f"No plan: the search gave up after {drafts} drafts."), result.stdout
        assert result.stdout.splitlines().count("    Oven") == (state == "done"), result.stdout


# Here the floaters are recruited before the 18th draft, and come closer than any branch by then.
@check
def counts_recruits_in_the_closest_attempt():
    result = run(make_fair_in_wings([large_wing(judges=30, limit=8)] * 20, [2] * 18), "--max-drafts", "18")
    assert result.returncode == 3 and "after 18 drafts." in result.stdout, result.stdout[:500]
    assert "had 2 panels" in result.stdout, result.stdout[:500]


# A repair staffs the wings afresh too, once its other drafts have failed.
@check
def repairs_wings_that_have_to_be_one_chain():
    fair = make_fair_in_wings([tight_wing(3)] * 40, [2] * 39, floater_expertise=["s0"])
    result = run(fair, earlier=json.dumps({"judges": [{"name": "Judge 0", "done": ["Booth 0"], "to_do": ["Booth 1"]}]}))
    assert result.returncode == 0 and "  Booth 0 (done)" in result.stdout, result.stdout[:500]
    expect_valid(fair, read_rounds(result.stdout))


@check
def drops_under_1_percent_of_other_visits_after_a_no_show():
    rng = random.Random(3)
    repairs = [repair for _ in range(50) if (repair := repair_no_show(draw_school_fair(rng), rng.choice))]
    visits, dropped, _, _ = map(sum, zip(*repairs))
    assert len(repairs) >= 45 and 100 * dropped < visits, (len(repairs), dropped, visits)


# In the second fair, it's a floater who's missing.
@check
def repairs_a_large_fair_in_at_most_twice_the_time_of_planning_it():
    for fair, absent in [
        (make_fair(2000, 1000, judges_per_booth=3, limit=9), "Judge 973"),
        (make_fair_in_wings([large_wing(judges=25, limit=6)] * 40, [2] * 40), "Judge 1020"),
    ]:
        _, dropped, first_time, second_time = repair_no_show(fair, lambda working: absent)
        assert dropped == 0 and second_time <= 2 * first_time, (dropped, first_time, second_time)


# That's so in a first plan and in a repair.
@check
def treats_withdrawn_booths_as_deleted():
    marked, plan, gone = withdraw_after_planning()
    deleted = {
        **marked,
        "booths": [booth for booth in marked["booths"] if booth["name"] not in gone],
        "judges": [
            {**judge, "conflicts": [name for name in judge["conflicts"] if name not in gone]}
            for judge in marked["judges"]
        ],
    }
    for options, earlier in [([], None), (["--json"], plan)]:
        result = run(marked, *options, earlier=earlier)
        assert result.returncode == 0 and result.stdout == run(deleted, *options, earlier=earlier).stdout, options


# With half of the day's visits done, those at the marked booths stay, and nothing is added there.
@check
def keeps_done_visits_at_withdrawn_booths():
    marked, plan, gone = withdraw_after_planning()
    # The skip is part of the seed. Any would do, and this one picks the day that has always been checked.
    rng = random.Random(3)
    rng.getrandbits(32 * 35398)
    day = json.loads(plan)
    for judge in day["judges"]:
        judge["done"] = [booth for booth in judge["to_do"] if rng.random() < 0.5]
        judge["to_do"] = [booth for booth in judge["to_do"] if booth not in judge["done"]]

    result = run(marked, "--json", earlier=json.dumps(day))
    assert result.returncode == 0, result.stdout[:500] + result.stderr
    after = json.loads(result.stdout)["judges"]
    assert [judge["done"] for judge in after] == [judge["done"] for judge in day["judges"]]
    assert not any(gone.intersection(judge["to_do"]) for judge in after)
    for booth in marked["booths"][::10]:
        booth["judges_needed"] = sum(booth["name"] in judge["done"] for judge in after)
    expect_valid(marked, {judge["name"]: judge["done"] + judge["to_do"] for judge in after})


if __name__ == "__main__":
    for name in sys.argv[1:] or CHECKS:
        CHECKS[name]()
