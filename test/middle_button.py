#!/usr/bin/env -S python3 -B
"""The middle button paints nothing and wipes nothing."""
import chromium

with chromium.new_profile() as profile, chromium.open_tab(chromium.serve_site(), profile) as tab:
    tab.click(".help .primary")
    tab.wait_for("!document.querySelector('.help')")
    box = tab.box(".forecaster .sheet")
    for button, first_row in [("middle", "..."), ("left", "G.."), ("middle", "G..")]:
        tab.click_at(box["x"] + box["width"] / 6, box["y"] + box["width"] / 6, button)
        assert tab.cells("forecaster") == f"{first_row} ... ...", (button, tab.cells("forecaster"))
