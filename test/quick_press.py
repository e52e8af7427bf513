#!/usr/bin/env -S python3 -B
"""A press the moment that the page shows, after the browser was killed, loses nothing."""
import shutil
import time

import chromium

monday = {"forecaster": "GYG RRR GRG", "desk": "GGG GGG YYY", "map": "BBY BBB BBB"}
address = chromium.serve_site()


def solve_monday(tab):
    for layer, drawing in monday.items():
        tab.paint(layer, drawing)
    tab.wait_for("document.querySelector('.solved')")
    time.sleep(2)


def expect_monday_solved(tab):
    for _ in ["at once", "after a reload"]:
        tab.wait_for("document.querySelector('.aired')", "Monday has lost its tick.")
        tab.click("[aria-label='Monday, solved']")
        tab.wait_for("document.querySelector('.solved')", "Monday has lost its paint.")
        assert {layer: tab.cells(layer) for layer in monday} == monday
        tab.ask("window.isOld = true")
        tab.call("Page.reload")
        tab.wait_for("!window.isOld")


def click_tuesday(tab):
    box = tab.box("[aria-label=Tuesday]")
    tab.click_at(box["x"] + 10, box["y"] + 10)


def press_enter(tab):
    tab.wait_for("document.querySelector('main')")
    tab.press("Enter")


def reopen(killed, press):
    for slowdown in [1, 6]:
        with chromium.new_profile() as profile:
            shutil.copytree(killed, profile, symlinks=True, dirs_exist_ok=True)
            with chromium.open_blank_tab(profile) as tab:
                tab.call("Emulation.setCPUThrottlingRate", rate=slowdown)
                tab.call("Page.navigate", url=address)
                press(tab)
                expect_monday_solved(tab)


with chromium.new_profile() as killed:
    with chromium.open_tab(address, killed) as tab:
        tab.click(".help .primary")
        tab.paint("forecaster", "G.G ... ...")
        time.sleep(8)
        solve_monday(tab)
    reopen(killed, click_tuesday)

# This is killed in the first visit, so the browser may forget that the help was read.
with chromium.new_profile() as killed:
    with chromium.open_tab(address, killed) as tab:
        tab.click(".help .primary")
        solve_monday(tab)
    reopen(killed, press_enter)
