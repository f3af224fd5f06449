#!/usr/bin/env python3
"""A name that's written from right to left doesn't reorder the numbers beside it.

The page's text is in the right order either way, so this asks Chromium where it's drawn.
"""
from chromium import fresh_page, limit_time, serving

# The characters of each match, as they're drawn from left to right. The window is wide enough for
# each to be one line.
DRAWN = """selector => [...document.querySelectorAll(selector)].map(line => {
  const texts = document.createTreeWalker(line, NodeFilter.SHOW_TEXT), drawn = [];
  while (texts.nextNode()) {
    for (let at = 0; at < texts.currentNode.length; at++) {
      const range = new Range();
      range.setStart(texts.currentNode, at);
      range.setEnd(texts.currentNode, at + 1);
      drawn.push([range.getBoundingClientRect().x, range.toString()]);
    }
  }
  return drawn.sort((a, b) => a[0] - b[0]).map(([, character]) => character).join('').trim();
})"""

# Every paragraph in which anything but a name's own letters is drawn before what it follows.
SCRAMBLED = """(() => {
  const texts = document.createTreeWalker(document.body, NodeFilter.SHOW_TEXT);
  const last = new Map(), scrambled = new Set(), in_name = /[\\p{sc=Arabic}\\p{sc=Hebrew}]/u;
  while (texts.nextNode()) {
    let paragraph = texts.currentNode.parentElement;
    while (getComputedStyle(paragraph).display == 'inline') paragraph = paragraph.parentElement;
    for (let at = 0; at < texts.currentNode.length; at++) {
      const range = new Range();
      range.setStart(texts.currentNode, at);
      range.setEnd(texts.currentNode, at + 1);
      const box = range.getBoundingClientRect(), before = last.get(paragraph);
      if (box.width == 0 || !range.toString().trim()) continue;
      const is_letter = in_name.test(range.toString());
      const is_same_line = before && box.top < (before.box.top + before.box.bottom) / 2;
      if (is_same_line && box.x < before.box.x && !(is_letter && before.is_letter)) {
        scrambled.add(paragraph.textContent);
      }
      last.set(paragraph, {box, is_letter});
    }
  }
  return [...scrambled];
})()"""


def click(page, label):
    page.expect(f"""[...document.querySelectorAll('button')]
        .filter(button => (button.ariaLabel ?? button.textContent).trim().startsWith({label!r}))
        .slice(0, 1).map(button => (button.focus(), button.click())).length""", 1)


def resize(page, width, height):
    page.call("Emulation.setDeviceMetricsOverride", width=width, height=height,
              deviceScaleFactor=1, mobile=False)


def draw_sizes_whole(page):
    first, second = f"No. 1 {'مريم'[::-1]}, 13 × 12½”", f"No. 2 {'שרה'[::-1]}, 8½ × 5”"
    resize(page, 1280, 800)
    page.hand_in(maker="مريم", width="13", height="12 4")
    page.expect(f"({DRAWN})('.about')", [first])
    page.hand_in(maker="שרה", width="8 4", height="5")
    page.expect(f"({DRAWN})('.about')", [second])
    click(page, "Take home")
    page.expect(f"({DRAWN})('article li > :first-child')", [first])
    click(page, "Spares")
    page.expect(f"({DRAWN})('.spare > :first-child')", [second])


def keep_every_line_in_order(page):
    """Makers and a pile are named from right to left, and each thing that names them is shown."""
    def expect_in_order(words):
        page.expect(f"document.body.textContent.includes({words!r})", True)
        for width in [390, 1280]:
            resize(page, width, 800)
            page.expect(SCRAMBLED, [])

    def visit(labels, words):
        for label in labels:
            click(page, label)
        expect_in_order(words)

    visit(["Set up", "Change Plum"], "Change this pile")
    for at, text in [(0, "ورد"), (3, "2"), (4, "1")]:
        page.evaluate(f"(field => (field.focus(), field.select()))"
                      f"(document.querySelectorAll('dialog input')[{at}])")
        page.call("Input.insertText", text=text)
    visit(["Save pile"], "2 across")
    click(page, "Sort")
    for maker, width, height, words in [
        ("مريم", "7", "6 4", "needs 1 more"),
        ("שרה", "6 4", "6 4", "completes"),
        ("مريم", "6 4", "6 4", "is full"),
        ("שרה", "6", "8", "one way"),
        ("مريم", "7 6", "7 6", "too much to trim"),
        ("שרה", "7", "7", "is full"),
    ]:
        page.hand_in(maker=maker, width=width, height=height)
        expect_in_order(words)

    visit(["Undo"], "Undone")
    visit(["Bag it"], "Yes, bag it")
    visit(["Yes, bag it"], "goes into it")
    visit(["Take home"], "Pieced by")
    visit(["Set up", "Start the next day"], "will go")
    visit(["Cancel", "2”", "Spares"], "Now fits")
    visit(["Move No. 5"], "Moved to")
    visit(["Hand back No. 5"], "It measured")
    visit(["Cancel", "All blocks"], "5 blocks")
    visit(["Filter by Pile"], "Bag 1")


def main():
    limit_time(300)
    with serving() as address:
        for check in [keep_every_line_in_order, draw_sizes_whole]:
            with fresh_page(address) as page:
                check(page)


main()
