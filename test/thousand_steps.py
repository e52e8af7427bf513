#!/usr/bin/env -S python3 -B
"""A show keeps its last 1,000 steps to undo."""
import chromium


def expect(tab, first_row, can_undo):
    is_enabled = not tab.ask("document.querySelector('[aria-label=Undo]').disabled")
    found = (tab.cells("forecaster"), is_enabled)
    assert found == (f"{first_row} ... ...", can_undo), found


with chromium.new_profile() as profile, chromium.open_tab(chromium.serve_site(), profile) as tab:
    tab.click(".help .primary")
    tab.wait_for("!document.querySelector('.help')")
    tab.paint("forecaster", "G.. ... ...")
    for key in "2 3 " * 500:
        tab.press(key)
    expect(tab, "R..", can_undo=True)

    for _ in range(999):
        tab.press("z")
    expect(tab, "B..", can_undo=True)
    tab.press("z")
    expect(tab, "G..", can_undo=False)
