#!/usr/bin/env python3
"""After one visit, the built page opens with no network, has the saved day, and sorts.

Page tests have no service worker, so this drives a real Chromium. The site is served from a
folder, and with caching forbidden, so that only the page's own copy of itself can open it again.
"""
import tempfile

from chromium import ANSWER, Browser, limit_time, serving


def main():
    limit_time(300)
    first = ["No. 1 Ann, 12⅞ × 12¾”", "Indigo", "Trim ⅜” off width, ¼” off height",
             "Cut it to 12½ × 12½”. This quilt needs 19 more."]
    second = ["No. 2 Bea, 12½ × 12½”", "Indigo", "No trimming",
              "Sews in as 12½ × 12½”. This quilt needs 18 more."]

    with tempfile.TemporaryDirectory(ignore_cleanup_errors=True) as profile:
        with serving() as address, Browser(profile) as at_home:
            at_home.open(address)
            at_home.hand_in(maker="Ann", width="12 7", height="12 6")
            at_home.expect(ANSWER, first)
            at_home.expect(
                "navigator.serviceWorker.getRegistration().then(found => found?.active?.state)",
                "activated")

        # The server has gone, and the browser has been closed and opened again.
        with Browser(profile) as outdoors:
            outdoors.open(address)
            outdoors.expect(ANSWER, first)
            outdoors.expect("fetch('unsaved').then(() => 'online', () => 'offline')", "offline")
            outdoors.expect("fetch('icon.svg').then(reply => reply.ok)", True)

            # The answer is only this large if the style sheet was kept too.
            outdoors.expect(
                "parseFloat(getComputedStyle(document.querySelector('.answer h2')).fontSize) > 48",
                True)
            outdoors.hand_in(maker="Bea", width="12 4", height="12 4")
            outdoors.expect(ANSWER, second)
            outdoors.open(address)
            outdoors.expect(ANSWER, second)


main()
