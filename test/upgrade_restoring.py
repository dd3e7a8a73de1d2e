#!/usr/bin/env python3
"""Restores orders that were canceled by the last release that couldn't restore them.

That release wrote canceled_data.tar.gz, with its refusal of a past date turned off. Ann and Bo each
measured 89, 67 and 96, confirmed Aria in size 8 for 2026-12-05, and canceled. Bo then ordered Wren,
and measured 92, 72 and 100.
upgrade_looks_and_holds.py says what's in no_looks_or_holds_data.tar.gz."""
import datetime
from serving import editing_aria, serving, signed_in_admin, signed_in_ann, unpack, wait_for


def aria_of(admin, bride):
    return next(it for it in admin("orders/list") if (it["bride"], it["style"]) == (bride, "Aria"))


def listed(admin, name):
    return [(it["bride"], it["wedding"], it["total"]) for it in admin("cutting/bench")[name]]


unpack("canceled_data.tar.gz")
next_month = str(datetime.date.today() + datetime.timedelta(days=30))
with serving():
    admin = signed_in_admin()
    for bride in ["Ann", "Bo"]:
        admin("orders/restore", seen=aria_of(admin, bride)["terms"])
    assert listed(admin, "to_cut") == [("Ann", "2026-12-05", 1825)]
    assert listed(admin, "on_hold") == [("Bo", "2026-12-05", 1800)]
    wait_for(lambda: '"ann@example.com": "Your order has been restored"' in open("log").read())

    ann, order = signed_in_ann(), aria_of(admin, "Ann")["id"]
    ann("orders/move_date", id=order, wedding={"was": "2026-12-05", "now": next_month})
    assert listed(admin, "to_cut") == [("Ann", next_month, 1825)]
    assert ann("orders/one", id=order)["wishes"] == "Pockets, please."
    bench = admin("cutting/bench")

with serving():
    admin = signed_in_admin()
    assert admin("cutting/bench") == bench

# Here Ann's hold was never saved, and its chart is put back while her order is canceled.
unpack("no_looks_or_holds_data.tar.gz")
with serving():
    admin = signed_in_admin()
    admin("orders/cancel", seen=aria_of(admin, "Ann")["terms"])
    with editing_aria(admin) as aria:
        aria["chart"]["sizes"][0]["fits"]["waist"] = 68
    admin("orders/restore", seen=aria_of(admin, "Ann")["terms"])
    assert aria_of(admin, "Ann")["terms"]["status"] == "to_reconfirm"
