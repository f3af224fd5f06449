# Reviews

## 2027-01-08, of f72ade0

I found one bug. No block was lost, put in a wrong pile or given a wrong trim for the size that was recorded.

### The bug: a name in Arabic or Hebrew scrambles the size beside it

- **Input.** On a fresh page, sort a block from `مريم`, 13 wide and `12 4` high. Look at the answer, and then at Take home.
- **Right answer.** The size reads "13 × 12½”", as it does for `Sara`. The cutting sheet is there so that nobody remeasures, and "Trim ½” off width" depends on which side is the width.
- **What it did.** Both draw, from left to right, `12 × 13 ,NAME½”`. The width and height have changed places, and the ½ has left its number. So the block seems to be 12 wide, which is too small for Indigo, and is still to have ½” cut off its width. A 12½” square is drawn as `12 × ½12 ,NAME½”`. In Spares, `שרה`'s 8½ × 5” is `5 × ½8 ,NAME”`.

The saved size, All blocks and the spreadsheet are right. The page's text is in the right order too, so this shows only in a picture, or in where the characters are drawn.

### For the owner to decide

I saw each of these. They may be wanted, but could hurt someone.

1. **Should the cursor come back to a half-typed size?** Type `Bea`, Enter, `12 4`, Enter, `12`. Open Spares, press Esc, and finish with ` 4`, Enter. The cursor has gone to Maker, so the answer is "Bea 4, 12½ × 12”", Marigold, "Trim ½” off width", for a perfect 12½” block. Help and bagging do keep the cursor's place.
2. **Should Undo refuse straight after "Handed back"?** Sort Ann's block and then Bea's, and hand back Bea's. Someone who presses Undo to take that back removes Ann's instead. The answer says so, and Enter restores it.
3. **Should a bagged block be able to go back?** The ticket asks for Hand back on each row, but a bagged block's says "Stays in its bag". If its maker takes it anyway, the bag's sheet still lists it and says that the quilt is ready.
4. **Should the spares to fetch outlast the next bag?** Sort 12½” 22 times and 12” 20 times. Bag Indigo, and then Marigold. "Fetch Nos. 21 and 22" becomes "There are no spares to fetch". Those two now count as in Indigo, and nothing says that they may still be in the basket.
5. **Should correcting a star's maker keep its points?** Sort Bea's 13” with points, undo it, and retype it under the name `Bee`. It's sent for trimming. An earlier ticket chose this for any typed name.
6. **Should Clear ask again if the day has changed?** With "Clear 43 blocks?" open, sort two more in another tab. A yes clears all 45. The other final questions notice such a change.

The owner has already accepted three limits that I also tried. After an Undo and a reload, Enter repeats the person before. `Ann + Bea` is marked as having points. A damaged save gives a fresh day, with a warning and no download.

### What I tried

All of it was on the built page, in Chromium, by keys, mouse and emulated touch. I had no real phone or other browser.

- Six random runs of 400 steps, compared with a separate model: blocks, repeats, undos, hand-backs, moves, bags, limits, reloads and next days, with an oblong pile among the squares. The answer, the counts, All blocks and the sheets' numbers all agreed.
- About 30 spellings of a length, odd names on the sheets and in the spreadsheet, bad pile layouts, suggested makers, and typing with no pause between keys.
- Double clicks and double taps, with a question's yes under the pointer too. Handing back from a sorted table and from its last page, and while another tab replaced the block.
- A killed browser, full storage, a save that was cut short, and nine saves that each break a rule.
- A quilt of 20 by 20, and 2,000 spares of random sizes. The slowest step, handing one of those back from Spares, took under 2 seconds.
