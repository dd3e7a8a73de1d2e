#!/usr/bin/env python3
"""Opens the data of the last release that saved no limits with a cut gown, and tries the gown on.

That release wrote cut_gown_data.tar.gz. Ann measured 89, 67 and 96, and her Aria was cut from size
8, at 88, 68 and 96. Every limit on letting out then went from 2 cm to 0.5."""
from serving import editing_aria, serving, signed_in_admin, signed_in_ann, unpack


def loosen_aria(admin):
    with editing_aria(admin) as aria:
        for limits in aria["chart"]["allowances"].values():
            limits["let_out"] = 6


def terms(admin):
    return admin("orders/list")[0]["terms"]


def try_on(admin):
    admin("try_ons/record", seen=terms(admin), figures={"body": {"bust": 90, "waist": 69, "hips": 96}})
    round = terms(admin)["try_on"]["round"]
    assert round["before"] == {"bust": 89, "waist": 67, "hips": 96}, round
    assert round["after"] == {"bust": 89, "waist": 68.5, "hips": 96}, round
    assert round["charge"] == 18.75, round


unpack("cut_gown_data.tar.gz")
with serving():
    admin = signed_in_admin()
    assert [gown["bride"] for gown in admin("fittings/diary")["to_try_on"]] == ["Ann"]
    loosen_aria(admin)
    try_on(admin)
    shown = terms(admin)

with serving():
    assert terms(admin) == shown
    try_on(admin)

    ann = signed_in_ann()
    ann("try_ons/approve", seen=terms(admin))
    assert ann("orders/list")[0]["total"] == 1843.75
