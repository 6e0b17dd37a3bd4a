#!/usr/bin/env python3
"""Plans nights far larger than a studio's with the built program, and audits each plan."""
import json
import os
import random
import subprocess
import time
from collections import Counter

QUALITIES = ["draft", "preview", "full"]


def make_night(shot_count, show_count, simulation_count, chain_length):
    rng = random.Random(1)
    shows = [f"show{n}" for n in range(show_count)]
    simulations = {
        f"sim{n}": {
            "show": rng.choice(shows),
            "minutes": {"draft": 10, "preview": 30, "full": rng.randint(30, 200)},
            "licenses": ["houdini"],
            "needs": [f"sim{n - 1}"] if n % chain_length else [],
        }
        for n in range(simulation_count)
    }
    shots = {}
    for n in range(shot_count):
        frames = f"1001-{1001 + rng.randint(24, 200)}"
        shots[f"shot{n}"] = {
            "show": rng.choice(shows),
            "artist": f"artist{rng.randrange(shot_count // 4)}",
            "due": f"2027-01-{rng.randint(10, 16)}",
            "is_final": rng.random() < 0.05,
            "wants": {"frames": frames, "quality": "full"},
            "accepts": [
                {"frames": frames + step, "quality": quality}
                for step in ["x8", ""]
                for quality in ["draft", "preview"]
            ],
            "minutes_per_frame": {"draft": 1, "preview": 4, "full": rng.randint(4, 30)},
            "licenses": [rng.choice(["arnold", "karma"])],
            "needs": [f"sim{rng.randrange(simulation_count)}"],
        }
    return {
        "machine_minutes": shot_count * 600,
        "license_hours": {"arnold": shot_count * 4, "karma": shot_count * 8, "houdini": simulation_count},
        "show_budget_minutes": {show: shot_count * rng.randint(400, 1200) // show_count for show in shows},
        "simulations": simulations,
        "shots": shots,
    }


def frames_of(version):
    span, _, step = version["frames"].partition("x")
    first, _, last = span.partition("-")
    return range(int(first), int(last or first) + 1, int(step or 1))


def not_done(shot, version):
    left = set(frames_of(version))
    for entry in shot.get("done", []):
        if QUALITIES.index(entry["quality"]) >= QUALITIES.index(version["quality"]):
            left.difference_update(frames_of(entry))
    return sorted(left)


def frames_in(pieces):
    return [frame for piece in pieces for frame in frames_of({"frames": piece})]


def audit(night, plan):
    """Works the bill out again from the printed plan, and checks the plan against the night.

    None of these nights has stale work, so all that's done counts.
    """
    assert "stale_simulations" not in plan and "stale_shots" not in plan
    bill = Counter()
    ran = {}

    def has_its_needs(job, quality):
        results = [ran.get(need) or night["simulations"][need]["done"] for need in job["needs"]]
        return all(QUALITIES.index(result) >= QUALITIES.index(quality) for result in results)

    def account_for(job, quality, minutes):
        assert has_its_needs(job, quality)
        for limit in ["machine", job["show"], *job["licenses"]]:
            bill[limit] += minutes

    for line in plan["simulations"]:
        simulation = night["simulations"][line["name"]]
        assert line["name"] not in ran
        account_for(simulation, line["quality"], simulation["minutes"][line["quality"]])
        for finer in QUALITIES[QUALITIES.index(line["quality"]) + 1 :]:
            assert simulation["minutes"][finer] > line["minutes"] or not has_its_needs(simulation, finer)
        ran[line["name"]] = line["quality"]

    assert sorted(line["name"] for line in plan["shots"]) == sorted(night["shots"])
    for line in plan["shots"]:
        shot = night["shots"][line["name"]]
        assert line["outcome"] == "as_wanted" or line["next_step"]["short_of"]
        if granted := line.get("granted"):
            frames, quality = frames_of(granted), granted["quality"]
            offers = [shot["wants"]] + ([] if shot["is_final"] else shot["accepts"])
            assert (frames, quality) in [(frames_of(offer), offer["quality"]) for offer in offers]
            left = not_done(shot, granted)
            assert frames_in(line.get("to_render", [granted["frames"]])) == left
            account_for(shot, quality, len(left) * shot["minutes_per_frame"][quality])
        if start := line.get("head_start"):
            started, quality = frames_in(start["frames"]), shot["wants"]["quality"]
            taken = frames_of(granted) if granted and granted["quality"] == quality else []
            lacking = [frame for frame in not_done(shot, shot["wants"]) if frame not in taken]
            assert start["quality"] == quality and started == lacking[: len(started)]
            assert 0 < start["minutes"] == len(started) * shot["minutes_per_frame"][quality]
            account_for(shot, quality, start["minutes"])

    assert any("head_start" in line for line in plan["shots"]) == night.get("head_starts", False)

    assert 0 < bill["machine"] == plan["limits"][0]["used"] <= night["machine_minutes"]
    assert all(bill[name] <= hours * 60 for name, hours in night["license_hours"].items())
    assert all(bill[name] <= budget for name, budget in night["show_budget_minutes"].items())


def night_of_many_versions(count):
    """Has one shot, whose artist accepts any number of its first frames."""
    night = make_night(4, 1, 1, 1)
    versions = [{"frames": f"1-{last}", "quality": "full"} for last in range(1, count + 1)]
    shot = {"wants": versions[-1], "accepts": versions, "minutes_per_frame": {"full": 1}}
    night["shots"] = {"long": night["shots"]["shot0"] | shot | {"is_final": False, "licenses": []}}
    night["machine_minutes"] = night["show_budget_minutes"]["show0"] = count
    night["license_hours"]["houdini"] = 10
    return night


def night_of_long_shots(shot_count, done):
    """Has shots of 10,000 frames, which is the most that can have any done."""
    night = make_night(shot_count, 20, 1, 1)
    for shot in night["shots"].values():
        for version in [shot["wants"], *shot["accepts"]]:
            version["frames"] = "1-10000x8" if "x" in version["frames"] else "1-10000"
        shot.update(needs=[], licenses=[], done=[{"frames": frames, "quality": "full"} for frames in done])
    night["machine_minutes"] = shot_count * 50_000
    night["show_budget_minutes"] = dict.fromkeys(night["show_budget_minutes"], shot_count * 50_000)
    return night


def night_of_head_starts(shot_count):
    """Has shots of 10,000 frames, each in its own show, whose budget covers about a third of them."""
    night = night_of_long_shots(shot_count, ["1-20000x7"])
    for name, shot in night["shots"].items():
        shot.update(show=name, accepts=[], minutes_per_frame={"full": 1})
    night["show_budget_minutes"] |= dict.fromkeys(night["shots"], 3000)
    return night | {"head_starts": True}


def night_of_one_chain(length, estimates):
    """Has one shot at the end of a chain of simulations, which are listed last first.

    It accepts a draft, and there are minutes for the whole chain in full, and 100 more.
    """
    night = make_night(4, 1, length, length)
    for simulation in night["simulations"].values():
        simulation.update(minutes=estimates, licenses=[])
    night["simulations"] = dict(reversed(night["simulations"].items()))
    shot = night["shots"]["shot0"] | {"is_final": False, "licenses": [], "needs": [f"sim{length - 1}"]}
    shot.update(wants={"frames": "1-100", "quality": "full"}, accepts=[{"frames": "1-10", "quality": "draft"}])
    night["shots"] = {"last": shot}
    night["machine_minutes"] = night["show_budget_minutes"]["show0"] = length * estimates["full"] + 100
    return night


def next_night(night):
    source = json.dumps(night).encode()
    return json.loads(subprocess.check_output([os.environ["PROGRAM"], "--next"], input=source))


def plan_and_audit(title, night, most_seconds=None):
    source = json.dumps(night).encode()
    command = [os.environ["PROGRAM"], "--json"]
    start = time.monotonic()
    run = subprocess.run(command, input=source, stdout=subprocess.PIPE, check=True, timeout=most_seconds)
    seconds = time.monotonic() - start
    plan = json.loads(run.stdout)
    audit(night, plan)
    print(f"{title}: {seconds:.1f} s, {dict(Counter(line['outcome'] for line in plan['shots']))}")


for size in [(100_000, 20, 20_000, 4), (10_000, 1000, 2000, 4), (2000, 20, 1000, 1000)]:
    plan_and_audit(size, make_night(*size))

# This should take about a second. The limit leaves room for a slow or busy machine.
plan_and_audit("5,000 versions", night_of_many_versions(5000), most_seconds=20)

plan_and_audit("a second night", next_night(make_night(20_000, 20, 4000, 4)))
plan_and_audit("1,000 long shots", night_of_long_shots(1000, ["1-3000", "1-20000x3", "5000-9000x2"]))

# A farm may write an entry for each frame. These too should take about a second each.
one_by_one = [str(frame) for frame in range(1, 10_001) if frame % 7]
plan_and_audit("an entry for each frame", night_of_long_shots(50, one_by_one), most_seconds=20)

versions = night_of_many_versions(5000)
versions["shots"]["long"].update(needs=[], done=[{"frames": frame, "quality": "full"} for frame in one_by_one])
plan_and_audit("5,000 versions, partly done", versions, most_seconds=20)

# With machines to spare, it's budgets and licenses that hold shots back.
idle = make_night(100_000, 20, 20_000, 4) | {"head_starts": True, "machine_minutes": 1_000_000_000}
plan_and_audit("100,000 turns at a head start", idle)
plan_and_audit("1,000 long head starts", night_of_head_starts(1000), most_seconds=20)
plan_and_audit("the night after head starts", next_night(night_of_head_starts(200)), most_seconds=20)

chain = night_of_one_chain(200_000, dict.fromkeys(QUALITIES, 3))
plan_and_audit("a chain that's paid for in full", chain, most_seconds=20)

chain = night_of_one_chain(200_000, {"draft": 1, "preview": 2, "full": 3}) | {"head_starts": True}
plan_and_audit("a chain that a head start raises", chain, most_seconds=20)
