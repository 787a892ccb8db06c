#!/usr/bin/env python3
"""Checks that a lift list on A4 has all that it should, in order, with nothing cut off or covered."""
import os
import random
import shutil
import sys

sys.dont_write_bytecode = True
from paper import open_printer, read_sheets

HEADINGS = ["Lift", "Tank", "Table allows", "To spare", "Installed"]
FIGURES = ["150 kg at 10 m", "430 kg at 10 m", "280 kg"]
LINK = "https://maps.example/place/" + "x" * 200
ADDRESS = "14 Agias Zonis, behind the bakery. Wires over the gate. "


def home(customer="Home", town="Limassol", notes=""):
    return {
        "customer": customer, "town": town.lower(), "site_notes": notes, "weight": 150, "reach": 10,
        "old_tank": 100, "promised": "2027-03-12", "readiness": {"ready": "2027-03-01"},
    }


def booking(homes, name="Lorry crane", operator="Pambos"):
    """The homes are given from west to east, as they're listed."""
    crane = {
        "id": 1, "name": name, "operator": operator, "minimum_fee": 180, "lift_price": 55,
        "lifts_per_day": 50, "lifting": {"rows": [{"reach": 10, "capacity": 430}]},
    }
    jobs = [{**job, "id": id} for id, job in enumerate(homes, 3)]
    group = {"crane": crane, "jobs": jobs, "prices_alone": [180] * len(jobs)}
    return {"id": 2, "day": "2027-03-02", "group": group}


def wording(crane, jobs):
    """All that's to be read down the left of the sheets."""
    yield "Lift list for Tuesday 2 March 2027"
    yield f"{crane['name']}, operated by {crane['operator']}"
    for number, job in enumerate(jobs, 1):
        yield f"{number}. {job['customer']}, {job['town'].title()}"
        yield "Old tank down: 100 kg"
        yield job["site_notes"]
    if len(jobs) == 1:
        yield "1 old tank to take away, 100 kg"
    else:
        yield f"{len(jobs)} old tanks to take away, {100 * len(jobs):,} kg in all"
    yield "These limits are from the table as it was entered."
    yield "The operator has the last word on each lift."
    yield "Confirmed by the operator (signature and date)"


def faults_in(printer, booked, each_lift=FIGURES):
    crane, jobs = booked["group"]["crane"], booked["group"]["jobs"]
    printer.show_lifts({"cranes": [[1, crane]], "bookings": [booked], "last_id": 99})
    sheets = list(read_sheets(printer.pdf()))
    lines = [line for on_sheet, _ in sheets for line in on_sheet]
    columns = {line.text: line.left for line in lines if line.text in HEADINGS}
    if len(columns) < len(HEADINGS):
        yield f"the only whole headings are {list(columns)}"
    if "Installed" not in columns:
        return

    table_start = [line.text for line in lines].index("Lift")
    title, below = lines[:table_start], [it for it in lines[table_start:] if it.text not in HEADINGS]
    figures = [line.text for line in below if line.left > columns["Tank"] - 1]
    if figures != each_lift * len(jobs):
        yield f"the figures are {figures[:9]}, {len(figures)} in all"

    boxes = [it for _, outlines in sheets for it in outlines if it.left > columns["Installed"] - 1]
    if len(boxes) != len(jobs):
        yield f"there are {len(boxes)} boxes to tick"

    # A line may break anywhere, so spaces are left out.
    at_left = title + [line for line in below if line.left <= columns["Tank"] - 1]
    rest = "".join(line.text for line in at_left).replace(" ", "")
    for piece in wording(crane, jobs):
        if not rest.startswith(piece.replace(" ", "")):
            yield f"{piece[:50]!r} should come next, but there's {rest[:50]!r}"
            return
        rest = rest.removeprefix(piece.replace(" ", ""))
    if rest:
        yield f"{rest[:50]!r} comes after the line to sign"


def typed(rng, longest):
    """Words of any length, in wide letters, narrow ones or Greek."""
    size, text = rng.randint(1, longest), ""
    while len(text) < size:
        letters = rng.choice(["abcdeghkmnoprstu", "WM", "il.", "αβγδεζηθ", "0123456789%=&/"])
        text += "".join(rng.choices(letters, k=rng.choice([2, 4, 5, 7, 9, 12, 40, 300]))) + " "
    return text[:size].strip()


def drawn_booking(seed):
    """A day of any length, with any text in each field. A name or a note may outrun a sheet."""
    rng = random.Random(seed)
    sizes = [10, 30, 30, 100, 400]
    homes = [
        home(typed(rng, rng.choice(sizes)), notes=typed(rng, rng.choice(sizes)))
        for _ in range(rng.randint(1, rng.choice([4, 12, 50])))
    ]
    rng.choice(homes)[rng.choice(["customer", "site_notes"])] = typed(rng, rng.choice([400, 9000]))
    return booking(homes, typed(rng, rng.choice(sizes)), typed(rng, rng.choice(sizes + [9000])))


def heaviest_booking():
    booked = booking([{**home(notes=LINK), "weight": 100_000, "reach": 199.9}] * 50)
    booked["group"]["crane"]["lifting"]["rows"] = [{"reach": 199.9, "capacity": 1_000_000}]
    return booked, ["100,000 kg at 199.9 m", "1,000,000 kg at 199.9 m", "900,000 kg"]


def cases():
    yield "the widest figures", *heaviest_booking()
    yield "a map link", booking([home(town="Ypsonas"), home(notes=LINK)])
    yield "five long notes", booking([home(notes=f"{LINK} {(ADDRESS * 8)[:400]}")] * 5)
    for count in (9, 24, 50):
        yield f"{count} short notes", booking([home(notes=ADDRESS.strip())] * count)

    # The last lift ends at each height in turn, around the foot of the first sheet.
    for words in range(0, 60, 5):
        yield f"{words} words last", booking([home()] * 8 + [home(notes="Approach " * words)])
    for seed in range(30):
        yield f"drawn list {seed}", drawn_booking(seed)


def main():
    chromium = os.environ.get("CHROME_PATH") or shutil.which("chromium")
    if not chromium:
        with open(os.environ["SKIP_FILE"], "w") as file:
            file.write("Chromium isn't installed.")
        return

    with open_printer(chromium) as printer:
        faults = [f"{name}: {it}" for name, *case in cases() for it in faults_in(printer, *case)]
    if faults:
        sys.exit("\n".join(faults))


main()
