#!/usr/bin/env python3
"""A name that's written from right to left doesn't reorder the numbers beside it.

The page's text is in the right order either way, so this asks Chromium where it's drawn.
"""
from chromium import fresh_page, limit_time, serving

# The characters of each match, as they're drawn from left to right. The window is wide enough for
# each to be one line.
DRAWN = """selector => [...document.querySelectorAll(selector)].map(line => {
  const texts = document.createTreeWalker(line, NodeFilter.SHOW_TEXT), drawn = [];
  while (texts.nextNode()) {
    for (let at = 0; at < texts.currentNode.length; at++) {
      const range = new Range();
      range.setStart(texts.currentNode, at);
      range.setEnd(texts.currentNode, at + 1);
      drawn.push([range.getBoundingClientRect().x, range.toString()]);
    }
  }
  return drawn.sort((a, b) => a[0] - b[0]).map(([, character]) => character).join('').trim();
})"""


def click(page, label):
    page.expect(f"""[...document.querySelectorAll('button')]
        .filter(button => (button.ariaLabel ?? button.textContent).trim().startsWith({label!r}))
        .slice(0, 1).map(button => (button.focus(), button.click())).length""", 1)


def resize(page, width, height):
    page.call("Emulation.setDeviceMetricsOverride", width=width, height=height,
              deviceScaleFactor=1, mobile=False)


def draw_sizes_whole(page):
    first, second = f"No. 1 {'مريم'[::-1]}, 13 × 12½”", f"No. 2 {'שרה'[::-1]}, 8½ × 5”"
    resize(page, 1280, 800)
    page.hand_in(maker="مريم", width="13", height="12 4")
    page.expect(f"({DRAWN})('.about')", [first])
    page.hand_in(maker="שרה", width="8 4", height="5")
    page.expect(f"({DRAWN})('.about')", [second])
    click(page, "Take home")
    page.expect(f"({DRAWN})('article li > :first-child')", [first])
    click(page, "Spares")
    page.expect(f"({DRAWN})('.spare > :first-child')", [second])


def main():
    limit_time(300)
    with serving() as address:
        with fresh_page(address) as page:
            draw_sizes_whole(page)


main()
