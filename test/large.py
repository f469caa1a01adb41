#!/usr/bin/env python3
"""Works on a trek far larger than a real one, and checks every load on its cards.

It has 30 days, 40 mules, 60 people and 2,000 things, and a dozen rations a day.
"""
import json
import random
import re
import time
from pathlib import Path

from terminal import Program

DAYS, MULES, PEOPLE, THINGS = 30, 40, 60, 2000
PORTION = 20
random.seed(1)

carriers, items, spots, pockets = [], [], [], []


def add(kind, grams, hook, bags):
    number = len(items) + 1
    items.append([number, {"name": f"Thing {number}", "kind": kind, "grams": grams}])
    spots.append([number, {"hook": hook, "bags": bags}])
    if kind == "bag":
        pockets.append((hook, bags + [number]))
    return number


for number in range(1, MULES + PEOPLE + 1):
    is_mule = number <= MULES
    kind = {"animal": 500} if is_mule else "person"
    carriers.append([number, {"name": f"Carrier {number}", "kind": kind, "limit": 50_000}])
    for side in ["left", "right"] if is_mule else ["top"]:
        hook = {"on": [number, side]}
        add("bag", 200, hook, [add("bag", 1000, hook, [])])

while len(items) < THINGS:
    add(random.choice(["gear", "gear", "food"]), random.randint(1000, 1500), *random.choice(pockets))

# Each dinner is in camp, long after everyone has arrived.
foods = [number for number, item in items if item["kind"] == "food"][:100]

# Each ration is a gram a head, from food that people carry. All the people walk together, and the
# mules are in camp before them.
WALKER = MULES + 1
RATIONS = [
    ({"on_route": ["morning_camp", WALKER, 360]}, "animal", MULES),
    ({"on_route": ["lunch_stop", WALKER, None]}, "person", PEOPLE),
    ({"on_route": ["evening_camp", WALKER, 1140]}, "person", PEOPLE),
    ({"all_day": WALKER}, "person", PEOPLE),
] * 3
rationed = [
    number
    for (number, item), (_, spot) in zip(items, spots)
    if item["kind"] == "food" and number not in foods and spot["hook"]["on"][0] > MULES
]
rations = dict(zip(rationed, RATIONS))


def day(number):
    def party(name, speed):
        places = [f"Spring {number}", f"Pass {number}", f"Lake {number}", f"Camp {number}"]
        stops = [{"place": place, "meters": 4000, "pause": 20} for place in places]
        route = {"from": f"Camp {number - 1}", "start": 420, "speed": speed, "stops": stops}
        return {"name": name, "route": route}

    dinner = {"at_time": [f"Camp {number}", 1200]}
    return {
        "id": number,
        "title": f"Stage {number}",
        "packing": {"spots": spots},
        "parties": [[1, party("Mules", 4000)], [2, party("Walkers", 3000)]],
        "party_of": [[carrier, 1 if carrier <= MULES else 2] for carrier, _ in carriers],
        "needs": [{"item": food, "when": dinner, "eaten": PORTION} for food in foods]
        + [
            {"item": food, "when": when, "eaten": 1, "per": per}
            for food, (when, per, _) in rations.items()
        ],
    }


trek = {"title": "Large", "carriers": carriers, "items": items}
trek["days"] = [day(number) for number in range(1, DAYS + 1)]
Path("trip").mkdir()
Path("trip/trek.json").write_text(json.dumps({"trek": trek}))


def work(steps):
    program = Program("trip")
    for name, keys, expected in steps:
        began = time.monotonic()
        program.press(keys, expected)
        print(f"{name}: {time.monotonic() - began:.2f} s")
    program.quit()


work([
    ("open", "", "Large"),
    ("propose", "p", "Problem 1 of 38"),
    ("repack", "\r", "Problem 1 of 37"),
    ("undo", "\x1bu", "And 36 more"),
    ("food page", "5", "kg spare"),
    ("buy", "b", "0.6 kg packed, 0.6 kg planned, 0 kg spare"),
    ("undo that", "u1", "Carrier 1"),
    ("turn 20 days", "\x1b[C" * 20, "Stage 21"),
    ("approve", "Ay", "APPROVED"),
])

for number in range(1, DAYS + 1):
    loads = {carrier: 0 for carrier, _ in carriers}
    for (thing, item), (_, spot) in zip(items, spots):
        eaten = PORTION * (number - 1) if thing in foods else 0
        if thing in rations:
            _, per, heads = rations[thing]
            # The animals' is eaten before anyone sets off.
            eaten = min(heads * (number if per == "animal" else number - 1), item["grams"])
        loads[spot["hook"]["on"][0]] += item["grams"] - eaten

    card = Path(f"trip/cards/day-{number:02}.txt").read_text()
    printed = re.findall(r"^Carrier (\d+) +(\d+)\.(\d{3}) kg", card, re.MULTILINE)
    assert {int(carrier): int(kg + grams) for carrier, kg, grams in printed} == loads
    assert ("APPROVED" in card) == (number == 21)

market = Path("trip/cards/food.txt").read_text()
assert len(market.splitlines()) == sum(item["kind"] == "food" for _, item in items)
for food, (_, _, heads) in rations.items():
    packed, planned = items[food - 1][1]["grams"], heads * DAYS
    rest = f"{abs(planned - packed) / 1000:g} kg "
    rest += f"short from day {packed // heads + 1}" if planned > packed else "spare"
    assert f"Thing {food}: {packed / 1000:g} kg packed, {planned / 1000:g} kg planned, {rest}\n" in market

# The walker whose route the rations follow cancels, and a mule is added like the first.
work([
    ("open again", "", "Large"),
    ("fold the mules", " \x1b[B" * MULES, f"Carrier {WALKER}"),
    ("remove a walker", "x5", "kg spare"),
    ("copy a mule", "1CPinta\r", "▾ Pinta"),
])

first_load = [item for (_, item), (_, spot) in zip(items, spots) if spot["hook"]["on"][0] == 1]
saved = json.loads(Path("trip/trek.json").read_text())["trek"]
assert [item for _, item in saved["items"][THINGS:]] == [
    {**item, "name": item["name"] + " (Pinta)"} for item in first_load
]

grams = sum(item["grams"] for item in first_load)
for number, saved_day in enumerate(saved["days"], 1):
    whens = [need["when"] for need in saved_day["needs"][len(foods):]]
    assert [when.get("all_day") or when["on_route"][1] for when in whens] == [WALKER + 1] * len(RATIONS)
    card = Path(f"trip/cards/day-{number:02}.txt").read_text()
    assert re.search(rf"^Pinta +{grams // 1000}\.{grams % 1000:03} kg", card, re.MULTILINE)
