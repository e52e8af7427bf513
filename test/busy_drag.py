#!/usr/bin/env -S python3 -B
"""A drag keeps its bends when the page is busy, and the browser sends its moves as one event."""
import time

import chromium

with chromium.new_profile() as profile, chromium.open_tab(chromium.serve_site(), profile) as tab:
    tab.click(".help .primary")
    tab.wait_for("!document.querySelector('.help')")
    box = tab.box(".forecaster .sheet")

    def mouse(event, row, column):
        pitch = box["width"] / 3
        return dict(type=event, button="left", clickCount=1,
                    x=box["x"] + (column - 0.5) * pitch, y=box["y"] + (row - 0.5) * pitch)

    tab.call("Input.dispatchMouseEvent", **mouse("mousePressed", 1, 1))
    tab.send("Runtime.evaluate", expression="for (const end = Date.now() + 1000; Date.now() < end;);")
    for row, column in [(1, 2), (1, 3), (3, 3), (3, 1)]:
        time.sleep(0.05)
        tab.send("Input.dispatchMouseEvent", **mouse("mouseMoved", row, column))
    tab.call("Input.dispatchMouseEvent", **mouse("mouseReleased", 3, 1))
    assert tab.cells("forecaster") == "GGG ..G GGG", tab.cells("forecaster")

    # A page that isn't served securely has only each event's last place.
    tab.press("2")
    tab.ask("delete PointerEvent.prototype.getCoalescedEvents")
    for event, column in [("mousePressed", 1), ("mouseMoved", 3), ("mouseReleased", 3)]:
        tab.call("Input.dispatchMouseEvent", **mouse(event, 2, column))
    assert tab.cells("forecaster") == "GGG BBB GGG", tab.cells("forecaster")
