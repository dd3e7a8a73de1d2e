#!/usr/bin/env python3
"""Opens the data of the last release that saved no looks and no holds, and edits its style.

That release wrote old_data.tar.gz. Ann, Bo and Cy each confirmed Aria, an ivory sheath: Ann and Cy
in size 8, and Bo in size 10. Cy's was cut. Size 8's waist then went from 68 to 69, which put Ann's
on hold. A second style, Wren, was retired."""
import copy, pathlib, tarfile
from serving import SETTINGS, new_person, start, wait_until_serving

IVORY_SHEATH = {"silhouette": "sheath", "neckline": "bateau", "shade": "ivory"}


def edit_aria(admin, shade, waist):
    aria = admin("styles/list")[0]
    now = copy.deepcopy(aria["design"])
    now["look"]["shade"] = shade
    now["chart"]["sizes"][0]["fits"]["waist"] = waist
    admin("styles/update", id=aria["id"], design={"was": aria["design"], "now": now})


def expect_orders_as_they_were(admin):
    orders = admin("orders/list")
    statuses = [(order["bride"], order["terms"]["status"]) for order in orders]
    assert statuses == [("Ann", "to_reconfirm"), ("Bo", "confirmed"), ("Cy", "cut")], statuses
    assert [order["look"] for order in orders] == [IVORY_SHEATH] * 3, orders


with tarfile.open(pathlib.Path(__file__).with_name("old_data.tar.gz")) as archive:
    archive.extractall("data")

server = start()
try:
    wait_until_serving()
    admin = new_person()
    admin("account/sign_in", email=SETTINGS["ADMIN_EMAIL"], password=SETTINGS["ADMIN_PASSWORD"])
    expect_orders_as_they_were(admin)
    assert [style["is_retired"] for style in admin("styles/list")] == [False, True]
    edit_aria(admin, "blush", waist=68)
    expect_orders_as_they_were(admin)

    server.kill()
    server.wait()
    server = start()
    wait_until_serving()
    expect_orders_as_they_were(admin)
    for waist in [70, 68]:
        edit_aria(admin, "champagne", waist)
        expect_orders_as_they_were(admin)

    # None of these edits put her gown on hold, so none is in its history, or was mailed to her.
    order = admin("orders/list")[0]
    assert len(admin("history/of_order", id=order["id"])) == 3
    ann = new_person()
    ann("account/sign_in", email="ann@example.com", password="another-password")
    ann("fittings/confirm", seen=order["terms"])
    assert [gown["bride"] for gown in admin("cutting/bench")["to_cut"]] == ["Ann", "Bo"]
    assert "ann@example.com" not in open("log").read()

    # Cy's gown can be let out 2 cm from the size 8 that it was cut from.
    figures = {"body": {"bust": 99, "waist": 99, "hips": 99}}
    admin("try_ons/record", seen=admin("fittings/diary")["to_try_on"][0]["terms"], figures=figures)
    round = admin("fittings/diary")["to_approve"][0]["terms"]["try_on"]["round"]
    assert round["after"] == {"bust": 90, "waist": 70, "hips": 98}, round
finally:
    server.kill()
    server.wait()
