#!/usr/bin/env python3
"""Points are marked on any keyboard, including one that sends text without naming the key.

Page tests name every key, so this drives a real Chromium.
"""
from chromium import ANSWER, fresh_page, limit_time, serving


def named_keys(page, text):
    for key in text:
        page.press(key)


def text_by_letter(page, text):
    for letter in text:
        page.call("Input.dispatchKeyEvent", type="rawKeyDown", key="Unidentified",
                  windowsVirtualKeyCode=229)
        page.call("Input.insertText", text=letter)


def send(page, keyboard, typed):
    """A line break stands for Enter, which every keyboard names."""
    for at, text in enumerate(typed.split("\n")):
        if at > 0:
            page.press("Enter")
        if text:
            keyboard(page, text)


def sort_six_blocks(page, keyboard):
    spared = ["Spare basket", "½” too big for Indigo, and trimming would cut its points"]
    for typed, answer in [
        ("Bea+\n13\n13\n", ["No. 1 Bea, 13 × 13”, with points", *spared]),
        ("Cy\n13\n13p\n", ["No. 2 Cy, 13 × 13”, with points", *spared]),
        ("Di\n13=\n13\n", ["No. 3 Di, 13 × 13”, with points", *spared]),
        ("Eve\n13\n13++\n", ["No. 4 Eve, 13 × 13”", "Indigo", "Trim ½” off width, ½” off height"]),
        ("Pip\n12 4\n12 4\n", ["No. 5 Pip, 12½ × 12½”", "Indigo", "No trimming"]),
        ("+\n", ["No. 6 Pip, 12½ × 12½”, with points", "Indigo", "No trimming"]),
    ]:
        send(page, keyboard, typed)
        page.expect(f"{ANSWER}.slice(0, 3)", answer)


def main():
    limit_time(300)
    with serving() as address:
        for keyboard in [named_keys, text_by_letter]:
            print(keyboard.__name__, flush=True)
            with fresh_page(address) as page:
                sort_six_blocks(page, keyboard)


main()
