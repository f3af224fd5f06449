# Reviews

## 2027-01-08, of f72ade0

I found one bug. No block was lost, put in a wrong pile or given a wrong trim for the size that was recorded.

### The bug: a name in Arabic or Hebrew scrambles the size beside it

- **Input.** On a fresh page, sort a block from `مريم`, 13 wide and `12 4` high. Look at the answer, and then at Take home.
- **Right answer.** The size reads "13 × 12½”", as it does for `Sara`. The cutting sheet is there so that nobody remeasures, and "Trim ½” off width" depends on which side is the width.
- **What it did.** Both draw, from left to right, `12 × 13 ,NAME½”`. The width and height have changed places, and the ½ has left its number. So the block seems to be 12 wide, which is too small for Indigo, and is still to have ½” cut off its width. A 12½” square is drawn as `12 × ½12 ,NAME½”`. In Spares, `שרה`'s 8½ × 5” is `5 × ½8 ,NAME”`.

The saved size, All blocks and the spreadsheet are right. The page's text is in the right order too, so this shows only in a picture, or in where the characters are drawn.

### For the owner to decide

I saw each of these. They may be wanted, but could hurt someone.

1. **Should the cursor come back to a half-typed size?** Type `Bea`, Enter, `12 4`, Enter, `12`. Open Spares, press Esc, and finish with ` 4`, Enter. The cursor has gone to Maker, so the answer is "Bea 4, 12½ × 12”", Marigold, "Trim ½” off width", for a perfect 12½” block. Help and bagging do keep the cursor's place.
2. **Should Undo refuse straight after "Handed back"?** Sort Ann's block and then Bea's, and hand back Bea's. Someone who presses Undo to take that back removes Ann's instead. The answer says so, and Enter restores it.
3. **Should a bagged block be able to go back?** The ticket asks for Hand back on each row, but a bagged block's says "Stays in its bag". If its maker takes it anyway, the bag's sheet still lists it and says that the quilt is ready.
4. **Should the spares to fetch outlast the next bag?** Sort 12½” 22 times and 12” 20 times. Bag Indigo, and then Marigold. "Fetch Nos. 21 and 22" becomes "There are no spares to fetch". Those two now count as in Indigo, and nothing says that they may still be in the basket.
5. **Should correcting a star's maker keep its points?** Sort Bea's 13” with points, undo it, and retype it under the name `Bee`. It's sent for trimming. An earlier ticket chose this for any typed name.
6. **Should Clear ask again if the day has changed?** With "Clear 43 blocks?" open, sort two more in another tab. A yes clears all 45. The other final questions notice such a change.

The owner has already accepted three limits that I also tried. After an Undo and a reload, Enter repeats the person before. `Ann + Bea` is marked as having points. A damaged save gives a fresh day, with a warning and no download.

### What I tried

All of it was on the built page, in Chromium, by keys, mouse and emulated touch. I had no real phone or other browser.

- Six random runs of 400 steps, compared with a separate model: blocks, repeats, undos, hand-backs, moves, bags, limits, reloads and next days, with an oblong pile among the squares. The answer, the counts, All blocks and the sheets' numbers all agreed.
- About 30 spellings of a length, odd names on the sheets and in the spreadsheet, bad pile layouts, suggested makers, and typing with no pause between keys.
- Double clicks and double taps, with a question's yes under the pointer too. Handing back from a sorted table and from its last page, and while another tab replaced the block.
- A killed browser, full storage, a save that was cut short, and nine saves that each break a rule.
- A quilt of 20 by 20, and 2,000 spares of random sizes. The slowest step, handing one of those back from Spares, took under 2 seconds.

## 2027-01-08, of 6fdb829

This review looked where the one above didn't, and found two more bugs. Both are in the typing and the screen, and neither is in a proved rule. The code hasn't changed, so all that's listed above is still open.

### Bug 1: after a stray click, Backspace is lost, and a block joins a pile that it's too small for

- **Input.** Ann's block is 12½ × 12”. On a fresh page, type `Ann`, Enter, `12 4`, Enter, and by mistake `12 4` again. Click the answer, as a brush of the trackpad would. Press Backspace twice to leave `12`, and then Enter.
- **Right answer.** "12½ × 12”", Marigold, "Trim ½” off width", which the same keys give without the click. After such a click the page still takes digits, spaces, the points key and Enter, so a volunteer who's looking at the ruler has no cause to think that a key was missed.
- **What it did.** It ignored both Backspaces, took the Enter, and answered "12½ × 12½”", Indigo, "No trimming", with no warning. The cloth is ½” too small for that quilt.

### Bug 2: in a short window, sorting a block leaves its answer out of sight

- **Input.** Open a fresh page in a window of 844 × 390, which is a phone on its side. Type `Ann`, Enter, `12 7`, Enter, `12 6`, Enter.
- **Right answer.** "No. 1", "Indigo" and "Trim ⅜” off width, ¼” off height" are in view. SPEC.md says that the page answers in huge letters, and there's room for the whole answer with Maker below it.
- **What it did.** The page scrolled down during the typing, and stayed there. The number, the pile and the trim are all above the top edge, and only "Cut it to 12½ × 12½”. This quilt needs 19 more." shows. For a spare, such as `13` by `13+`, none of the answer can be read. Scroll up to read it, and the next typed block hides it again. The button now says "Same again", so someone who saw no answer and presses Enter again adds a block that doesn't exist.

It's the same at 780 × 371, a small laptop zoomed to 175%, and at 390 × 400, about what a phone's keyboard leaves. The answer was in view at 911 × 433 and 375 × 553. At 844 × 390, tapping each field and Sort it hid the number but left the pile and the trim.

### For the owner to decide

1. **Should `+` mark points on a phone's own keyboard?** Android keyboards usually send text without naming the key, which I emulated. `Bea+`, 13 by 13, is then credited to "Bea+", has no points, and gets "Trim ½” off width, ½” off height". In Height, the plus stops the block. This needs trying on a real phone.
2. **Should Enter on the Sort tab sort a block?** Sort one, Shift+Tab to the tabs, and go to Spares and back by the arrow keys. Enter on Spares does nothing, but Enter on Sort adds a copy of the last block.
3. **Should Esc close just the menu in All blocks?** Search for a maker, open Pile, tick one, and press Esc to close the menu. The page goes to Sort, and the search and the filter are lost. Esc in Columns goes to Sort too.
4. **Should a block be found by its pinned number?** Searching for `No. 2` finds nothing, and `2` also finds every 12” and 12½” block. `12 4` doesn't find 12½”.
5. **Should a sheet's second page name its quilt?** A full Plum from 30 makers prints on two pages, and the second has no heading. With long names, 11 blocks and their trims were on it.

### What I tried

All of it was on the built page, in Chromium. I had no real phone, printer or other browser. Apart from what's above, each of these worked.

- Printing to PDF on Letter and A4, windows from 320 to 1366 wide, 14 piles, dark mode and high contrast.
- The points key as German and Swiss layouts and a number pad send it, Ctrl+Z with Caps Lock and in Russian, and a composed Japanese name. Entry by Tab, undoing and redoing typed text, keys pressed during a question, and six blocks typed ahead of a processor that was slowed 12 times.
- Suggested makers under the pointer, searches with accents and apostrophes, sorting by maker, and handing back the only block that a filter shows.
- Opening with a server that hangs, drops the call or answers 503, and offline with a query or index.html in the address. A Wi-Fi login page that's served in its place doesn't spoil the offline copy.
- A tab that was frozen, or left and returned to by Back, while another sorted. Two copies of the page in different folders of one site share one day.
