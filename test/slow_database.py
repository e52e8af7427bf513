#!/usr/bin/env -S python3 -B
"""While IndexedDB is slow to answer, the page says nothing, and then that it's looking."""
import chromium

looking = "Looking for your paintings…"


def words(tab):
    return tab.ask("document.body.innerText.trim()")


def words_after(tab, ms):
    """Sets the page's animations to that time, which a busy machine could otherwise overshoot."""
    tab.ask(f"for (const it of document.getAnimations()) {{ it.pause(); it.currentTime = {ms}; }}")
    return words(tab)


with chromium.new_profile() as profile, chromium.open_blank_tab(profile) as tab:
    # This stops the animations' clock, so that none has ended before it's set.
    tab.call("Animation.setPlaybackRate", playbackRate=0)
    tab.visit_with_databases_held(chromium.serve_site())
    tab.wait_for("document.querySelector('.waiting')")
    assert words_after(tab, 500) == "", words(tab)
    assert words_after(tab, 2000) == looking, words(tab)

    tab.ask("release()")
    tab.wait_for("document.querySelector('.help[open]')", "The help didn't open.")
    assert looking not in words(tab)
