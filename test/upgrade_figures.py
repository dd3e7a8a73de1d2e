#!/usr/bin/env python3
"""Opens the data of release 8e53a6c, in which a fitting didn't reach a bride's other gowns.

That release wrote two_gowns_data.tar.gz, and two_gowns_reopened_data.tar.gz is the same once
2aeb8e2 has opened it. Each bride measured 89, 67 and 96 for Aria, and then 92, 72 and 100 for Wren.
- Ann confirmed both.
- Bo did too, but her Aria was cut before she was measured for Wren.
- Cy didn't answer for Aria, and canceled Wren.
- Di canceled Aria, and before her fitting for Wren, ordered another that hasn't been measured."""
import re, time, urllib.error
from serving import serving, signed_in_admin, signed_in_ann, unpack, wait_for

OLDER, LATEST = {"bust": 89, "waist": 67, "hips": 96}, {"bust": 92, "waist": 72, "hips": 100}


def arias(admin):
    return sorted((it for it in admin("orders/list") if it["style"] == "Aria"), key=lambda it: it["id"])


def standing(admin, gown):
    quote = gown["terms"].get("quote")
    offer = quote and (quote["fitting"]["body"], quote["price"]["total"])
    return gown["bride"], gown["terms"]["status"], offer, len(admin("history/of_order", id=gown["id"]))


def to_cut(admin):
    return [(it["bride"], it["style"]) for it in admin("cutting/bench")["to_cut"]]


def mailed():
    return sorted(re.findall(r'mail: not sent, to "(\w+)@', open("log").read()))


def expect_caught_up(admin):
    found = [standing(admin, gown) for gown in arias(admin)]
    assert found == [
        ("Ann", "to_reconfirm", (LATEST, 1800), 4),
        ("Bo", "cut", (OLDER, 1825), 4),
        ("Cy", "to_confirm", (LATEST, 1800), 3),
        ("Di", "canceled", None, 4),
        ("Di", "to_measure", None, 1),
    ], found
    assert to_cut(admin) == [("Ann", "Wren"), ("Bo", "Wren"), ("Di", "Wren")]
    wait_for(lambda: len(mailed()) >= 2)
    time.sleep(2)  # A mail that's being sent as the server is killed may rightly be sent again.
    assert mailed() == ["ann", "cy"], mailed()


for name in ["two_gowns_data.tar.gz", "two_gowns_reopened_data.tar.gz"]:
    unpack(name)
    open("log", "w").close()
    with serving():
        admin = signed_in_admin()
        expect_caught_up(admin)
        aria = arias(admin)[0]
        assert aria["terms"]["quote"]["fit"]["standard"]["name"] == "10"
        assert f"/orders/{aria['id']}" in open("log").read()
        try:
            admin("cutting/mark_cut", seen=aria["terms"])
            raise AssertionError("It was marked cut.")
        except urllib.error.HTTPError as refusal:
            assert b"on hold" in refusal.read()

    with serving():
        admin = signed_in_admin()
        expect_caught_up(admin)
        ann = signed_in_ann()
        ann("fittings/confirm", seen=aria["terms"])
        assert to_cut(admin)[0] == ("Ann", "Aria")
        admin("cutting/mark_cut", seen=arias(admin)[0]["terms"])
