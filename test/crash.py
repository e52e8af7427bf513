#!/usr/bin/env -S python3 -B
"""A painting outlasts a browser that's killed."""
import time

import chromium

blanks = "document.querySelector('.forecaster .blanks').textContent"
address = chromium.serve_site()
with chromium.new_profile() as profile:
    with chromium.open_tab(address, profile) as tab:
        tab.click(".help .primary")
        for _ in range(3):
            tab.take_hint()
        assert tab.ask(blanks) == "6 to paint"
        time.sleep(3)

    with chromium.open_tab(address, profile) as tab:
        tab.wait_for(f"{blanks} == '6 to paint'", "The painting was lost in the crash.")
