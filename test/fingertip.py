#!/usr/bin/env -S python3 -B
"""Taps on a phone with a fingertip, which is wide enough to touch a panel's header and a socket."""
from support.chromium import open_tab

RADIUS = 15

with open_tab() as tab:
    for job in ("closet-20", "exchange-30"):
        for part, traces in [(".lamp", "0"), (".name", "0"), (".share", "0"), (".socket", "1")]:
            tab.start(job, None)
            tab.become_phone()
            tab.type("/")
            tab.tap(f"#panel-2 {part}", RADIUS)
            tab.wait_for("document.querySelector('#panel-2.chosen') !== null")
            shown = tab.evaluate("document.querySelector('.meter dd').textContent")
            assert shown == traces, f"{job}: a tap on {part} left the count of traces at {shown}"
