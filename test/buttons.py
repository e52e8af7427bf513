#!/usr/bin/env -S python3 -B
"""Every button's label stands out from what's behind it, by WCAG's ratio of 4.5 for text."""
import json

import chromium

# A canvas blends the colors, however the styles spell them. Gradients are left out.
faint_buttons = """(() => {
  const pen = new OffscreenCanvas(1, 1).getContext("2d");
  const light = colors => {
    for (const color of ["white", ...colors]) { pen.fillStyle = color; pen.fillRect(0, 0, 1, 1); }
    const [r, g, b] = [...pen.getImageData(0, 0, 1, 1).data].map(level => level / 255)
      .map(level => level <= 0.04045 ? level / 12.92 : ((level + 0.055) / 1.055) ** 2.4);
    return 0.2126 * r + 0.7152 * g + 0.0722 * b + 0.05;
  };
  const behind = element =>
    element ? [...behind(element.parentElement), getComputedStyle(element).backgroundColor] : [];
  return [...document.querySelectorAll("button")]
    .filter(button => button.checkVisibility() && !button.disabled && /[a-z]/.test(button.textContent))
    .map(button => {
      const [back, front] = [behind(button), [...behind(button), getComputedStyle(button).color]].map(light);
      return [button.textContent, Math.max(back, front) / Math.min(back, front)];
    })
    .filter(([_, ratio]) => ratio < 4.5);
})()"""


def check(tab, selector):
    """Looks at the whole page, once it has this element."""
    tab.wait_for(f"document.querySelector({json.dumps(selector)})")
    tab.wait_for("document.getAnimations().length == 0")
    faint = tab.ask(faint_buttons)
    assert faint == [], f"These are too faint to read: {faint}"


def play(tab):
    check(tab, ".help")
    tab.click(".help .primary")

    # Stet shows a notice of its own when a handler or a task panics.
    tab.ask("CanvasRenderingContext2D.prototype.clearRect = () => { throw new Error('Planted.') }")
    tab.click("[aria-label='Remove red']")
    check(tab, "#notices button")
    tab.ask("CanvasRenderingContext2D.prototype.clearRect = () => {}")
    tab.click(".ask")
    check(tab, ".hint")
    for _ in range(18):
        tab.take_hint()
    check(tab, ".on-air")


address = chromium.serve_site()
for scheme in ["light", "dark"]:
    with chromium.new_profile() as profile, chromium.open_tab(address, profile) as tab:
        tab.call("Emulation.setEmulatedMedia",
                 features=[{"name": "prefers-color-scheme", "value": scheme}])
        play(tab)
