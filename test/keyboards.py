#!/usr/bin/env python3
"""Points are marked on any keyboard, including one that sends text without naming the key.

Page tests name every key, so this drives a real Chromium.
"""
import random

from chromium import ANSWER, fresh_page, limit_time, serving

FORM = """[
  ...['maker', 'width', 'height'].map(id => document.getElementById(id).value),
  document.querySelector('.points input').checked,
  document.activeElement.id,
  document.activeElement.selectionStart,
  document.activeElement.selectionEnd,
]"""


def named_keys(page, text):
    for key in text:
        page.press(key)


def text_by_letter(page, text):
    for letter in text:
        page.call("Input.dispatchKeyEvent", type="rawKeyDown", key="Unidentified",
                  windowsVirtualKeyCode=229)
        page.call("Input.insertText", text=letter)


def text_at_once(page, text):
    page.call("Input.insertText", text=text)


def composed_word(page, text):
    """Sends the whole word so far for each letter, and once more when it's finished."""
    for size in range(1, len(text) + 1):
        page.call("Input.imeSetComposition", text=text[:size], selectionStart=size,
                  selectionEnd=size)
    page.call("Input.insertText", text=text)


def send(page, keyboard, typed):
    """A line break stands for Enter, which every keyboard names."""
    for at, text in enumerate(typed.split("\n")):
        if at > 0:
            page.press("Enter")
        if text:
            keyboard(page, text)


def sort_six_blocks(page, keyboard):
    spared = ["Spare basket", "½” too big for Indigo, and trimming would cut its points"]
    for typed, answer in [
        ("Bea+\n13\n13\n", ["No. 1 Bea, 13 × 13”, with points", *spared]),
        ("Cy\n13\n13p\n", ["No. 2 Cy, 13 × 13”, with points", *spared]),
        ("Di\n13=\n13\n", ["No. 3 Di, 13 × 13”, with points", *spared]),
        ("Eve\n13\n13++\n", ["No. 4 Eve, 13 × 13”", "Indigo", "Trim ½” off width, ½” off height"]),
        ("Pip\n12 4\n12 4\n", ["No. 5 Pip, 12½ × 12½”", "Indigo", "No trimming"]),
        ("+\n", ["No. 6 Pip, 12½ × 12½”, with points", "Indigo", "No trimming"]),
    ]:
        send(page, keyboard, typed)
        page.expect(f"{ANSWER}.slice(0, 3)", answer)


def random_text(draw, field):
    plain = ["Bea", "Pip", "é", " "] if field == "maker" else ["1", "3", "12", "13", " 4"]
    pieces = [plain, plain, ["+", "=", "p", "P", "++"]]
    return "".join(draw.choice(draw.choice(pieces)) for _ in range(draw.randint(1, 3)))


def compare_with_named_keys(page, keyboard, laptop):
    draw = random.Random(keyboard.__name__)
    for _ in range(250):
        if draw.random() < 0.5:
            text = random_text(draw, laptop.evaluate("document.activeElement.id"))
            keyboard(page, text)
            named_keys(laptop, text)
        else:
            key = draw.choice(["Enter"] * 5 + ["Backspace", "ArrowLeft", "Escape"])
            for each in [page, laptop]:
                each.press(key)
        page.expect(f"[{FORM}, {ANSWER}]", laptop.evaluate(f"[{FORM}, {ANSWER}]"))


def keep_selected_text(page):
    page.press("Escape")
    send(page, text_by_letter, "Ann\n13\n13")
    page.evaluate("document.activeElement.select()")
    text_by_letter(page, "+")
    page.expect(FORM, ["Ann", "13", "13", True, "height", 0, 2])
    composed_word(page, "p")
    page.expect(f"{FORM}.slice(0, 4)", ["Ann", "13", "13", False])


def sort_while_composing(page):
    page.press("Escape")
    send(page, text_by_letter, "Ann\n13\n13")
    page.call("Input.imeSetComposition", text="p", selectionStart=1, selectionEnd=1)
    page.expect("document.querySelector('.points input').checked", True)
    page.evaluate("document.querySelector('.entry .primary').click()")
    page.expect(f"{ANSWER}[0].endsWith('Ann, 13 × 13”, with points')", True)
    page.expect(FORM, ["", "", "", False, "maker", 0, 0])


def main():
    limit_time(300)
    with serving() as address:
        for keyboard in [text_by_letter, text_at_once, composed_word]:
            print(keyboard.__name__, flush=True)
            with fresh_page(address) as page, fresh_page(address) as laptop:
                sort_six_blocks(laptop, named_keys)
                sort_six_blocks(page, keyboard)
                compare_with_named_keys(page, keyboard, laptop)

        with fresh_page(address) as page:
            keep_selected_text(page)
            sort_while_composing(page)


main()
