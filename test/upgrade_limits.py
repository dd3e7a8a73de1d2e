#!/usr/bin/env python3
"""Opens the data of the last release that saved no limits with a cut gown, and tries the gown on.

That release wrote cut_gown_data.tar.gz. Ann measured 89, 67 and 96, and her Aria was cut from size
8, at 88, 68 and 96. Every limit on letting out then went from 2 cm to 0.5."""
import copy, pathlib, tarfile
from serving import SETTINGS, new_person, start, wait_until_serving


def loosen_aria(admin):
    aria = admin("styles/list")[0]
    now = copy.deepcopy(aria["design"])
    for limits in now["chart"]["allowances"].values():
        limits["let_out"] = 6
    admin("styles/update", id=aria["id"], design={"was": aria["design"], "now": now})


def terms(admin):
    return admin("orders/list")[0]["terms"]


def try_on(admin):
    admin("try_ons/record", seen=terms(admin), figures={"body": {"bust": 90, "waist": 69, "hips": 96}})
    round = terms(admin)["try_on"]["round"]
    assert round["before"] == {"bust": 89, "waist": 67, "hips": 96}, round
    assert round["after"] == {"bust": 89, "waist": 68.5, "hips": 96}, round
    assert round["charge"] == 18.75, round


with tarfile.open(pathlib.Path(__file__).with_name("cut_gown_data.tar.gz")) as archive:
    archive.extractall("data")

server = start()
try:
    wait_until_serving()
    admin = new_person()
    admin("account/sign_in", email=SETTINGS["ADMIN_EMAIL"], password=SETTINGS["ADMIN_PASSWORD"])
    assert [gown["bride"] for gown in admin("fittings/diary")["to_try_on"]] == ["Ann"]
    loosen_aria(admin)
    try_on(admin)
    shown = terms(admin)

    server.kill()
    server.wait()
    server = start()
    wait_until_serving()
    assert terms(admin) == shown
    try_on(admin)

    ann = new_person()
    ann("account/sign_in", email="ann@example.com", password="another-password")
    ann("try_ons/approve", seen=terms(admin))
    assert ann("orders/list")[0]["total"] == 1843.75
finally:
    server.kill()
    server.wait()
