#!/usr/bin/env python3
"""Opens the data of the last release that saved no looks and no holds, and edits its style.

That release wrote no_looks_or_holds_data.tar.gz. Ann, Bo and Cy each confirmed Aria, an ivory
sheath: Ann and Cy in size 8, and Bo in size 10. Cy's was cut. Size 8's waist then went from 68 to
69, which put Ann's on hold. A second style, Wren, was retired."""
from serving import editing_aria, serving, signed_in_admin, signed_in_ann, unpack

IVORY_SHEATH = {"silhouette": "sheath", "neckline": "bateau", "shade": "ivory"}


def set_shade_and_waist(admin, shade, waist):
    with editing_aria(admin) as aria:
        aria["look"]["shade"] = shade
        aria["chart"]["sizes"][0]["fits"]["waist"] = waist


def expect_orders_as_they_were(admin):
    orders = admin("orders/list")
    statuses = [(order["bride"], order["terms"]["status"]) for order in orders]
    assert statuses == [("Ann", "to_reconfirm"), ("Bo", "confirmed"), ("Cy", "cut")], statuses
    assert [order["look"] for order in orders] == [IVORY_SHEATH] * 3, orders


unpack("no_looks_or_holds_data.tar.gz")
with serving():
    admin = signed_in_admin()
    expect_orders_as_they_were(admin)
    assert [style["is_retired"] for style in admin("styles/list")] == [False, True]
    set_shade_and_waist(admin, "blush", waist=68)
    expect_orders_as_they_were(admin)

with serving():
    expect_orders_as_they_were(admin)
    for waist in [70, 68]:
        set_shade_and_waist(admin, "champagne", waist)
        expect_orders_as_they_were(admin)

    # None of these edits put her gown on hold, so none is in its history, or was mailed to her.
    order = admin("orders/list")[0]
    assert len(admin("history/of_order", id=order["id"])) == 3
    ann = signed_in_ann()
    ann("fittings/confirm", seen=order["terms"])
    assert [gown["bride"] for gown in admin("cutting/bench")["to_cut"]] == ["Ann", "Bo"]
    assert "ann@example.com" not in open("log").read()

    # Cy's gown can be let out 2 cm from the size 8 that it was cut from.
    figures = {"body": {"bust": 99, "waist": 99, "hips": 99}}
    admin("try_ons/record", seen=admin("fittings/diary")["to_try_on"][0]["terms"], figures=figures)
    round = admin("fittings/diary")["to_approve"][0]["terms"]["try_on"]["round"]
    assert round["after"] == {"bust": 90, "waist": 70, "hips": 98}, round
