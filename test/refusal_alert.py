#!/usr/bin/env -S python3 -B
"""Each refusal is a new alert, since a screen reader says nothing of one that stays the same."""
from chromium import open_tab

# Gives each alert's words, and whether this is the first time that its element has been seen.
READ_ALERTS = """() => [...document.querySelectorAll("[role=alert]")].map(alert => {
  const is_new = !alert.was_seen
  alert.was_seen = true
  return [alert.textContent, is_new]
})"""

with open_tab(seconds_allowed=120) as tab:
    tab.open_empty("whisk-1")
    tab.click("button[data-seat=A1]")
    tab.press("1", "4", "p")
    for key, is_new in [("Backspace", True), ("Backspace", True), ("l", False), ("Backspace", True)]:
        tab.press(key)
        alerts = tab.run(READ_ALERTS)
        assert alerts == [["The 14 is pinned on A1.", is_new]], (key, alerts)
