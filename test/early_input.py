#!/usr/bin/env -S python3 -B
"""No click, tap or key changes the save while what a crash took is still on its way back."""
import json
import shutil
import time

import chromium

address = chromium.serve_site()


def read_save(tab):
    return json.loads(tab.ask(
        "localStorage[Object.keys(localStorage).find(key => key.endsWith('vanishing-forecaster'))]"
        " ?? 'null'"))


def texts_of(profile):
    """The folder that a killed browser may not have brought up to date."""
    return f"{profile}/Default/Local Storage"


def quit_browser(tab):
    time.sleep(1)
    tab.session = {}
    tab.call("Browser.close")
    tab.browser.wait()


def press_everything(tab):
    for key in ["Enter", "Escape", "f", "z", "y", "h", " ", "Delete", "Tab", "Enter"]:
        tab.press(key)
    for y in [30, 200, 450, 550, 700]:
        for x in range(100, 1280, 120):
            tab.click_at(x, y)
            tab.tap_at(x + 60, y)


with chromium.new_profile() as killed, chromium.new_profile() as earlier:
    # The earlier save has a cell that Fill in would paint.
    with chromium.open_tab(address, killed) as tab:
        tab.click(".help .primary")
        tab.press("p")
        for letter in "BRY":
            tab.paint("forecaster", f"{letter}.. ... ...")
        quit_browser(tab)
    shutil.copytree(texts_of(killed), texts_of(earlier))

    with chromium.open_tab(address, killed) as tab:
        for _ in range(18):
            tab.take_hint()
        tab.click("[aria-label=Tuesday]")
        tab.wait_for("document.querySelector('[aria-label=Tuesday][aria-current=true]')")
        tab.press("p")
        tab.paint("forecaster", "R... .B.. .... ....")
        latest = read_save(tab)
        assert [attempt["has_aired"] for attempt in latest["attempts"]] == [True, False], latest
        quit_browser(tab)

    # The crash takes the second visit, or both.
    for keeps_first_visit in [True, False]:
        with chromium.new_profile() as profile:
            shutil.copytree(killed, profile, symlinks=True, dirs_exist_ok=True)
            shutil.rmtree(texts_of(profile))
            if keeps_first_visit:
                shutil.copytree(texts_of(earlier), texts_of(profile))

            with chromium.open_blank_tab(profile) as tab:
                tab.visit_with_databases_held(address)
                stale = read_save(tab)
                assert stale != latest and (stale is not None) == keeps_first_visit, stale

                press_everything(tab)
                assert read_save(tab) == stale, "A press saved before the last save was back."
                tab.ask("release()")
                tab.wait_for("document.querySelector('.aired')", "The tick didn't come back.")
                assert read_save(tab) == latest
                assert not tab.ask("Boolean(document.querySelector('.help'))")
                assert tab.ask("document.querySelector('[aria-current=true]').ariaLabel") == "Tuesday"

# The wait also ends in a browser that allows no database.
with chromium.new_profile() as profile, chromium.open_blank_tab(profile) as tab:
    tab.call("Page.enable")
    tab.call("Page.addScriptToEvaluateOnNewDocument",
             source="IDBFactory.prototype.open = () => { throw new DOMException('Refused.') }")
    tab.call("Page.navigate", url=address)
    tab.click(".help .primary")
    tab.take_hint()
    assert tab.cells("forecaster") == "G.. ... ..."
