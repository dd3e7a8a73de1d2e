#!/usr/bin/env python3
"""Takes 500 gowns with the largest chart through the built server, cancels and restores them,
retypes the charts, restarts it, and reads the queue. Then it cuts them all, and has a round of work
approved on each, which a later fitting puts out of date."""
import datetime, re, time
from serving import editing, new_person, serving, signed_in_admin, wait_for

GOWNS = 500


def join(person):
    details = {"name": "Ann", "email": "ann@example.com", "password": "another-password"}
    person("account/join", **details, code=None)
    mailed = wait_for(lambda: re.search(r"mail: +(\w+-\w+-\w+)", open("log").read()))
    person("account/join", **details, code=mailed[1])


def design(name):
    limits = {"take_in": 4, "let_out": 2}
    sizes = [
        {"id": n, "name": str(n), "fits": {"bust": 70 + 3 * n, "waist": 50 + 3 * n, "hips": 78 + 3 * n}}
        for n in range(40)
    ]
    return {
        "name": name,
        "description": "x" * 400,
        "look": {"silhouette": "sheath", "neckline": "bateau", "shade": "ivory"},
        "prices": {"gown": 1000000, "per_cm_altered": 1000000, "custom_pattern": 1000000},
        "chart": {"allowances": {"bust": limits, "waist": limits, "hips": limits}, "sizes": sizes},
    }


def confirm_gown(admin, bride, number):
    style = design(f"No. {number}")
    wedding = datetime.date.today() + datetime.timedelta(days=2 + number * 37 % 365)
    order = bride(
        "orders/place",
        style_id=admin("styles/add", design=style),
        seen={"look": style["look"], "prices": style["prices"]},
        wedding=str(wedding),
        wishes="",
    )
    terms = lambda: bride("orders/one", id=order)["summary"]["terms"]
    admin("fittings/measure", seen=terms(), body={"bust": 188, "waist": 167, "hips": 194.5})
    bride("fittings/confirm", seen=terms())


def cancel_and_restore(admin, bride):
    for gown in bride("orders/list"):
        bride("orders/cancel", seen=gown["terms"])
    began = time.monotonic()
    for gown in reversed(admin("orders/list")):
        admin("orders/restore", seen=gown["terms"])
    print(f"Each restoring took {(time.monotonic() - began) / GOWNS:.3f} s.")


def retype_charts(admin):
    """Types every size in again as a new row, in the opposite order."""
    for style in admin("styles/list"):
        with editing(admin, style) as retyped:
            chart = retyped["chart"]
            chart["sizes"] = [size | {"id": size["id"] + 100} for size in reversed(chart["sizes"])]


def approve_round(admin, bride, gown):
    terms = lambda: bride("orders/one", id=gown["id"])["summary"]["terms"]
    figures = {"body": {"bust": 250, "waist": 40, "hips": 250}, "hem": 30}
    admin("try_ons/record", seen=terms(), figures=figures, note="x" * 500)
    bride("try_ons/approve", seen=terms())


with serving():
    admin, bride = signed_in_admin(), new_person()
    join(bride)
    for number in range(GOWNS):
        confirm_gown(admin, bride, number)
    cancel_and_restore(admin, bride)
    retype_charts(admin)

with serving():
    began = time.monotonic()
    queue = admin("cutting/bench")["to_cut"]
    print(f"The queue of {len(queue)} took {time.monotonic() - began:.3f} s.")
    weddings = [gown["wedding"] for gown in queue]
    assert len(queue) == GOWNS and weddings == sorted(weddings)

    # The largest size is 187, 167 and 195, so it's altered by 1.5 cm.
    assert {gown["terms"]["quote"]["price"]["total"] for gown in queue} == {2500000}

    for gown in queue:
        admin("cutting/mark_cut", seen=gown["terms"])
    for gown in queue:
        approve_round(admin, bride, gown)

    # Each is let out 1 cm at the bust and 2.5 at the hips, taken in 4 at the waist, and hemmed 30.
    to_alter = admin("cutting/bench")["to_alter"]
    assert [gown["id"] for gown in to_alter] == [gown["id"] for gown in queue]
    assert {gown["total"] for gown in to_alter} == {2500000 + 37500000}

    confirm_gown(admin, bride, GOWNS)
    began = time.monotonic()
    newer_figures = admin("cutting/bench")["newer_figures"]
    print(f"The list of {len(newer_figures)} warnings took {time.monotonic() - began:.3f} s.")
    assert newer_figures == {gown["id"]: {"bust": 188, "waist": 167, "hips": 194.5} for gown in queue}
