#!/usr/bin/env -S python3 -B
"""Tries local time in Chromium, where a script can set the device's clock and move its zone."""
import os
import time

from driver import open_page
from page import UNREADABLE_TEXT, set_site, show_time, wait_for_passes

STATION = """
1 25544U 98067A   08264.51782528 -.00002182  00000-0 -11606-4 0  2927
2 25544  51.6416 247.4627 0006703 130.5360 325.0288 15.72125391563537
"""
SWITCH = "[role=switch]"


def typed(tab):
    return tab.run("document.querySelector('#time').value")


def figures(tab):
    return tab.texts(".anomalies .mean dd") + tab.texts(".look .figure")


def now_is_local(tab):
    tab.call("Emulation.setTimezoneOverride", timezoneId="Asia/Kathmandu")
    tab.type("textarea", STATION)
    set_site(tab, "51.5", "0")
    tab.click(SWITCH)
    tab.run("realNow = Date.now; Date.now = () => Date.parse('2008-09-23T12:00:00Z')")
    tab.press("Now")
    tab.run("void (Date.now = realNow)")
    expected = ["283.0283°", "50.7°", "−28.6°", "6,814.3 km"]
    assert (typed(tab), figures(tab)) == ("2008-09-23 17:45:00", expected), (typed(tab), figures(tab))
    tab.click(SWITCH)
    assert (typed(tab), figures(tab)) == ("2008-09-23 12:00:00", expected), (typed(tab), figures(tab))
    tab.press("Show")
    assert (typed(tab), figures(tab)) == ("2008-09-23 12:00:00", expected), (typed(tab), figures(tab))


def page_follows_device(tab):
    """The set that's showing isn't the one that the switch was turned on with."""
    tab.click(SWITCH)
    tab.type("textarea", STATION.replace("08264", "08306"))
    show_time(tab, "2008-11-03 17:45")
    before = figures(tab)
    tab.call("Emulation.setTimezoneOverride", timezoneId="America/New_York")
    while tab.texts("[for=time]") != ["Time, local (America/New_York)"]:
        time.sleep(0.1)
    assert (typed(tab), figures(tab)) == ("2008-11-03 07:00:00", before), (typed(tab), figures(tab))
    assert tab.texts(".when") == ["2008-11-03 07:00:00 local"]
    tab.click(SWITCH)


def local_time_fits(tab):
    """This zone has one of the longest names, and its clocks went back at midnight on 2008-03-16. It's tried at 13 widths."""
    tab.call("Emulation.setTimezoneOverride", timezoneId="America/Argentina/Rio_Gallegos")
    tab.type("textarea", STATION.replace("08264", "08075"))
    tab.click(SWITCH)
    show_time(tab, "2008-03-15 23:00 -02:00")
    set_site(tab, "20", "45")
    wait_for_passes(tab)
    assert tab.texts(".when") == ["2008-03-15 23:00:00 -02:00 local"]
    assert tab.texts(".stamp")[0].endswith(" -02:00"), tab.texts(".stamp")[0]
    table = "document.querySelector('.pass-table')"
    for width in [320, 360, 390, 561, 641, 701, 769, 840, 1001, 1200, 1240, 1280, 1920]:
        tab.resize(width, 800)
        assert not tab.run(UNREADABLE_TEXT), (width, tab.run(UNREADABLE_TEXT))
        assert tab.run(f"{table}.scrollWidth <= {table}.clientWidth"), f"the passes are cut off at {width}"
        assert tab.run("document.documentElement.scrollWidth <= innerWidth"), width
        assert tab.box("#time")["width"] >= 150, f"the box is too narrow at {width}"


def nameless_zone_works(tab):
    tab.click(SWITCH)
    assert tab.texts(".when, [for=time]") == ["2006-06-25 07:58:18 local", "Time, local"]


def main():
    with open_page() as tab:
        now_is_local(tab)
        page_follows_device(tab)
        local_time_fits(tab)
    os.environ["TZ"] = "no such zone"
    with open_page() as tab:
        nameless_zone_works(tab)


main()
