#!/usr/bin/env python3
"""Takes the built program through a season with forty relatives, and then with a thousand.

It judges the draw only by the notes, as the family would."""
import os
import random
import re
import subprocess
from pathlib import Path

COUNTRIES = ["Peru", "Sweden", "Nigeria"]


def person(number):
    house = number // 4
    return dict(name=f"P{number}", household=f"H{house}", country=COUNTRIES[house % 3],
                ships_abroad="yes" if number % 3 == 0 else "no",
                spend_min=10 + number % 3 * 10, spend_max=30 + number % 4 * 10, former_names="")


def run(*arguments):
    subprocess.run([os.environ["PROGRAM"], *arguments], check=True, stdout=subprocess.DEVNULL)


def write_people(folder, people):
    rows = [people[0].keys()] + [map(str, each.values()) for each in people]
    (folder / "people.csv").write_text("".join(",".join(row) + "\n" for row in rows))


def read_draw(folder, people, past):
    notes = {path.stem: path.read_text() for path in (folder / "2027/notes").iterdir()}
    drawn = {giver: re.search(r"present to (\w+)", note)[1] for giver, note in notes.items()}
    by_name = {each["name"]: each for each in people}
    assert sorted(drawn) == sorted(drawn.values()) == sorted(by_name)
    assert len({len(note) for note in notes.values()}) == 1
    assert not past & set(drawn.items())
    for name, note in notes.items():
        giver, recipient = by_name[name], by_name[drawn[name]]
        assert giver["household"] != recipient["household"]
        assert giver["country"] == recipient["country"] or giver["ships_abroad"] == "yes"
        for amount in re.search(r"Spend (\d+)(?: to (\d+))? EUR", note).groups():
            for each in (giver, recipient):
                assert amount is None or each["spend_min"] <= int(amount) <= each["spend_max"]
    return drawn


def season(size, years):
    folder = Path(f"family{size}")
    folder.mkdir()
    people = [person(number) for number in range(size)]
    names = [each["name"] for each in people]
    rng = random.Random(size)
    gifts = [(year, *pair) for year in range(2027 - years, 2027)
             for pair in zip(names, rng.sample(names, size))]
    past = {gift[1:] for gift in gifts}
    (folder / "history.csv").write_text(
        "year,giver,recipient\n" + "".join("%d,%s,%s\n" % gift for gift in gifts))
    write_people(folder, people)
    run("draw", folder, "2027", "--currency", "EUR")
    first = read_draw(folder, people, past)

    # P0 withdraws, and someone with the same limits and no history joins that household. So there's
    # always a mend that moves only P0's giver.
    buyers = names[::2]
    run("bought", folder, *buyers)
    people[0] = dict(people[0], name="Newcomer")
    write_people(folder, people)
    run("mend", folder, "2027")
    second = read_draw(folder, people, past)
    moved = [name for name in names[1:] if second[name] != first[name]]
    assert [first[name] for name in moved] == ["P0"]

    # Everyone's name is corrected, in a way that reorders them.
    new = {each["name"]: each["name"][::-1] for each in people}
    people = [dict(each, name=new[each["name"]], former_names=each["name"]) for each in people]
    write_people(folder, people)
    run("mend", folder, "2027")
    assert read_draw(folder, people, set()) == {new[a]: new[b] for a, b in second.items()}

    # Each household sends in one address, and everyone twenty wishes, under their former name.
    people = [dict(each, address=f'"{each["household"]} Road\r\nTown"' if at % 4 == 0 else "")
              for at, each in enumerate(people)]
    write_people(folder, people)
    (folder / "wishes.csv").write_text("year,name,wish,price\n" + "".join(
        f"2027,{name},For {name},{price}\n" for price in range(0, 100, 5) for name in new))
    run("mend", folder, "2027")
    third = read_draw(folder, people, set())
    assert third == {new[a]: new[b] for a, b in second.items()}
    by_name = {each["name"]: each for each in people}
    for giver, name in third.items():
        recipient = by_name[name]
        most = min(by_name[giver]["spend_max"], recipient["spend_max"])
        wishes = "".join(f"  For {recipient['former_names']} (about {price} EUR)\n"
                         for price in range(0, most + 1, 5))
        assert (" EUR.\nTHE ADDRESS CHANGED IN EDITION 4.\n"
                f"Their address:\n  {recipient['household']} Road\n  Town\n"
                f"Their wishes changed in edition 4.\nTheir wishes:\n{wishes}\nWhen you"
                ) in (folder / f"2027/notes/{giver}.txt").read_text()
    run("details", folder, people[-1]["name"])

    # Everyone falls out with their recipient and with ten others, and writes their former names.
    # Only the buyers stay as they are.
    apart = {name: [third[name], *rng.sample(sorted(set(third) - {name}), 10)] for name in third}
    people = [dict(each, keep_apart=" / ".join(other[::-1] for other in apart[each["name"]]),
                   ships_abroad="yes") for each in people]
    write_people(folder, people)
    run("mend", folder, "2027")
    for giver, name in read_draw(folder, people, set()).items():
        if giver[::-1] in buyers:
            assert name == third[giver]
        else:
            assert name not in apart[giver] and giver not in apart[name]


season(40, years=10)
season(1000, years=20)
