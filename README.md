# Quilt Block Sorting Table

This page is for the volunteer with the ruler at a guild's sewing day. Type a donated block's maker, width and height, and it says in huge letters which pile the block joins and how much to trim. Each pile is drawn as the quilt that it's becoming, with the number of blocks that it still needs.

## Opening it

With Stet installed, run `stet run` in this folder, and open http://127.0.0.1:8080. To put it on the guild's website, run `stet release`, and copy site/dist to any folder there.

The page has no server of its own. The day is saved in the browser, and after one visit the page opens without a network. Stet's pages are experimental, and this one has been tried only in Chromium.

## Sorting your first blocks

A length is inches, a space, then eighths, so `12 7` is 12⅞”. Try these steps in order on a fresh page, where the cursor starts in Maker.

| What happens | You type | The page answers |
|-|-|-|
| Ann's block is a little large. | `Ann` Enter `12 7` Enter `12 6` Enter | No. 1 Ann, 12⅞ × 12¾”<br>**Indigo**<br>Trim ⅜” off width, ¼” off height |
| She has another just like it. | Enter | No. 2 Ann, 12⅞ × 12¾”<br>**Indigo**<br>Trim ⅜” off width, ¼” off height |
| Bea's star has points. | `Bea` Enter `13` Enter `13` `+` Enter | No. 3 Bea, 13 × 13”, with points<br>**Spare basket**<br>½” too big for Indigo, and trimming would cut its points |
| You misread the ruler. | Ctrl+Z | No. 3 Bea, 13 × 13”, with points<br>**Undone**<br>Take it back out of the spare basket |
| You measure it again. | `12 4` Enter `12 4` Enter | No. 3 Bea, 12½ × 12½”, with points<br>**Indigo**<br>No trimming |

Pin each block's number to it, and put it where the answer says.

| Key | What it does |
|-|-|
| `+` or `=` | It marks the block that's being typed as having points. So does `P`, in Width or Height. |
| Enter, with nothing typed | It repeats the last block. |
| A digit, with nothing typed | It begins a new size from the same maker. For a name that starts with a digit, type a space first. |
| Ctrl+Z or ⌘Z, with nothing typed | It undoes the last block. The Undo button works while you're typing too. |
| Ctrl+Enter or ⌘Enter | It offers to bag a full pile. |
| ↓ | It goes to a suggested earlier maker. |
| Esc | It clears what's typed, or comes back from another screen. |
| `?` | It shows the help card. |

There are four other screens. **Spares** gives each misfit's reason, suggests a new pile, and moves the spares that now fit. **All blocks** can be searched, or downloaded as a spreadsheet. **Take home** prints a cutting sheet for each bag and each pile. **Set up** has the piles, the limits, and the way to the next day.

## What is proved, and what is only tested

It's proved that no block joins a pile that it's too small for, that none with points is marked for trimming, and that Undo removes only the last block. Each topic below ends with a list of all that's proved about it. **The rules that come before that list are only tested.**

The proofs hold for any blocks, piles and trim limit, and any tolerance up to ½”. They're about the day as it's recorded, so these are only tested too:

- Each key and button uses the right rule on the right block, and one press of Undo undoes one block. The proofs wouldn't notice store.stet replacing the whole day.
- The screens, the questions, the cutting sheets and the spreadsheet word and draw the day truly.
- The day is saved, is shared between tabs, and opens without a network. One from an earlier release still loads, and is numbered if it was saved before there were bags.

## The rules

### Which pile a block joins

Sizes include the seam allowances. A pile may be of oblongs, and a block may be turned to fit.

The tolerance is ⅛” at first, and the trim limit is 1”. **Both are only for blocks that are too large,** so the starting piles include a 12” one, for 12½” blocks that came out small. A trim is the total to take off the width or the height, and the picture shows it shared between opposite edges.

These rules are proved:

- No block is ever in a pile or a bag that it's too small for, even by ⅛”, and none with points is ever marked for trimming.
- A block that joins a pile is sewn as it is, with or without points, if it's over by no more than the tolerance, and so never by more than ½”. Past that it's trimmed to exactly its pile's size, by no more than the trim limit.
- A block isn't cut if any pile would take it whole, even a full one. It then joins another that takes it whole, or waits in the spare basket. One that needs cutting for every pile may be trimmed for a smaller one.
- Those rules go by the limits that are set when a block joins its pile, whether it's handed in, moved from the basket or fetched after a bag.
- A block that's handed in or moved joins the pile nearest its size that can take it, or the earlier in a tie. It goes to the spare basket only if none can.
- A full pile takes no more, and what a pile still needs is the number of its empty places.
- A block that's in a pile keeps its trim, and moves only into a bag. Nothing changes a block's number, maker, measurements or points.
- Only Undo, handing back, the next day and clearing remove a block. Handing in a block, moving a spare or changing the limits changes no other block, pile, bag or limit.
- No two blocks have the same number. A number is given again only after Undo or clearing.

### Typing a block

Other spellings of a length work too, such as `12 1/2`, and an inch mark counts as a space, as in `6"4`.

The points keys count on any keyboard, even one that sends text without naming the key, as Android's usually do. **Pasted text counts as if it had been typed,** so each points key in it is a tap, and is left out.

Names that differ only by capitals or extra spaces are the same maker, and can't be given to two piles. A name in Arabic or Hebrew is drawn in its own direction, without reordering the numbers beside it.

A double click on Sort it or Undo counts once, but every click on Same again is another block. On Sort, a click on anything that isn't a control leaves the cursor just where it is. After a look at another screen, typing goes on after the text of the field that was left, or in Maker if nothing is typed. Coming back by the arrow keys leaves the focus on the tabs, until a key types or erases.

A short window scrolls to the answer's words after a block, an Undo or a bag, and to the field while you type. One that already shows both stays still.

These rules are proved:

- A length is only ever read as what its text says. Every length from ⅛” to 99⅞” is accepted in each of the forms `12 3`, `12-3`, `12 3/8`, `12⅜` and `12.375`.
- A block with a maker and two readable lengths is accepted. It has those lengths, and the name that was typed or else the last maker. It has points exactly when they were marked, or kept from an undone block.
- A repeat has the maker, measurements and points of the block that it repeats, unless its points have been marked or unmarked since. Any other block is stopped at its first wrong field.
- One tap always marks points, even on a repeat that has them, and a second in a row unmarks them. Which taps count as being in a row is only tested, and so is the Has points box.

### Undo

Undo can be pressed again, and takes one block each time. Enter then repeats the block that was just undone, so it can be put back or corrected, even after a change to the set-up. An Undo that stops at a bag or a handed-back block says why, as in "No. 2 was handed back, and can’t be undone". Enter still puts back a block that was undone just before.

While an undone block's points are kept, Has points is ticked, and the answer says so. Two taps in a row, or unticking the box, unmark them, before, during or after typing the size. Esc brings them back.

These rules are proved:

- Undo removes the last block that's still here and gives its number back. It leaves every other block, the piles and the limits as they were.
- It changes nothing exactly when there's no block left from today, or the last is in a bag or has been handed back.
- Once today's last block has been handed back, Undo takes no other in its place, until another block is sorted. Bagging, moving a spare, another hand-back and a change to the set-up don't end that. That a reload doesn't is only tested.
- After an Undo, a block that's sorted with Maker left empty keeps the undone block's points, unless they're unmarked. That the page remembers the undo, and any mark, until Enter is only tested.

### The spare basket

A spare's reason is about the piles as they are now. One that Move would send to a pile reads "Now fits Indigo", and stays in the basket until it's moved, or fetched after a bag.

A suggested pile doesn't count on cutting a spare that a full pile would take whole. If two sizes suit as many spares, one that's on the table wins, and then a square.

These rules are proved:

- A block is judged too small for a pile exactly when it is, and too big only if it's past both the tolerance and the trim limit. Its points are blamed only if it has them and could otherwise be trimmed to fit. A pile is blamed for being full only if it is.
- The amount in a reason is how far the worse side is short or over, with the block turned the better way. If one side is short and the other is over by more than both limits, the reason has both amounts.
- A reason names the first of these that there is: a full pile that would take the block as it is, a full pile that it could be trimmed for, a pile that its points keep it from, or any other pile. Among several, it names the nearest miss, or the earlier in a tie.
- A suggested pile is a square, a size on the table, or an oblong whose sides differ by 1” or more. Counting only the spares that no pile can take now, it suits as many as it says, and no other such size suits more. There's a suggestion exactly when such a size would suit two or more.

### Bagging a finished quilt

A full pile has a **Bag it** button. Ctrl+Enter asks about the pile that the answer names, if that's full, or else the first full one. A spare's reason names a pile too, as in "Marigold is full", and so does the answer about a bag.

Bagging is final. Its question starts on Cancel, so that an Enter from habit bags nothing. Tab and then Enter says yes, and Esc says no. If another tab changes the pile meanwhile, a yes does nothing.

The spares that Move would now send to the emptied pile then join it, until it's full. Those that need no trimming go first, and then the rest, each by lowest number. The answer gives the bag's number and the spares to fetch, until the next block, Undo or bag, and it outlasts a reload. What's half typed, the cursor, the block that Enter would repeat and an undone block's points all stay.

A bag reads "Bag 1 (Indigo)" everywhere, and plays no part in sorting.

These rules are proved:

- Bagging happens only after a yes. It puts just a full pile's blocks in a bag with the next number, under the pile's name, color, size and layout. Bagging any other pile changes nothing.
- It loses no block, keeps the limits, and leaves the pile in its place for the next quilt, and the other piles as they were. The only other blocks that move are spares, into that pile, and they're exactly the ones that are listed to fetch. Which spares those are is only tested.
- A bag holds exactly as many blocks as its quilt uses. Nothing changes it or any block in it, until the next day or clearing, and its number is given again only after clearing.

### Handing a block back

Each row of All blocks and of Spares has a **Hand back** button, for a maker who wants a block again, even one from an earlier day. A bagged block's row says that it stays, in place of the button.

Handing back is final. Its question gives the block's size and where to find it, and starts on Cancel too. It's asked again only if another tab has moved the block meanwhile, and then gives the new place.

The block is then gone from every count, picture, suggestion, list and sheet, and from the spreadsheet. The screen and its search stay. If the answer was about that block, it says "Handed back", with the number, until the next block, Undo, bag or day. An answer about a bag stays.

Undo never brings the block back. Once a later block has been sorted and undone, the next Undo goes past it to the one before. So if No. 2 is handed back, and Nos. 3 and 1 are undone, the next two blocks are Nos. 1 and 3.

These rules are proved:

- A block goes only after a yes to a question about it. It goes if it hasn't changed since the question and isn't in a bag. Otherwise nothing changes.
- Just that block goes. Every other keeps its number, its pile and its trim, and the piles, the bags and the limits stay as they were. If it was in a pile, that needs one more, and the other piles need what they did.
- Its number may still be pinned to it, so that isn't given again until all blocks are cleared.
- It's taken off the list of spares to fetch, and the rest of that list stays.
- If it was the block to repeat, there's then none, so the person before isn't credited. Otherwise the block to repeat doesn't change. Which block Enter repeats, as after an Undo, is only tested.

### Set up, and the next day

**Start the next day…** is for when the bags have gone home, so print their sheets first. Enter never repeats an earlier day's block. If another tab makes a bag while the question is open, it's asked again. **Clear all blocks…** is for starting from nothing.

These rules are proved:

- The next day forgets the bags and their blocks. It keeps every other block as it was, the piles and the limits, and new blocks and bags are numbered on from the last.
- Clearing removes all the blocks and bags, starts both numberings again at 1, and keeps the piles and the limits.
- A pile from the form has the color, size and layout that were given. The form is accepted exactly when those can be read, and its name isn't empty, "Spare basket" or already taken. That the name is checked against every other pile is only tested.
- Adding, changing or removing a pile leaves the blocks, the limits, and the other piles and their order as they were. A change is refused exactly when the pile has gone, or has blocks and would be resized or left with too few places. Remove works on any empty pile, and on no other.
- Clearing, starting the next day and removing a pile each happen only after a yes. For these, as for bagging and handing back, it's only tested that the question names what will go, and that one yes affects just that. If another tab causes a question to be asked again, a no the second time also stops it, but that has only been tried by hand.

### Checked as the page runs

- A saved day is refused when it's loaded if a pile is overfull, a bag isn't exactly full, the numbers are out of order, one of today's is missing but wasn't handed back, a handed-back one is in use, the tolerance is over ½”, or a block is too small, wrongly trimmed, or left whole though more than ½” over. The limits that a block was sorted under aren't saved, so it isn't checked against those again.
- A tolerance over ½” can't be set, and Set up offers none.

## Limits

- With nothing to repeat, a size that's typed in Maker is taken as the name. So on a fresh page, on the next day or after "Handed back", type the name first.
- Undoing a second block, a reload or the next day forgets an undone block and its points, so it has to be typed again.
- `+`, `=` and `?` are shortcuts in every field, so they can't be typed in a name. `Ann + Bea` loses its plus and is marked as having points, even if it's pasted. `Ann & Bea` works. A keyboard that doesn't name its keys does type `?`, so use the Help button.
- **Nothing has been tried on a real phone.** Its keyboard was emulated in Chromium, sending text by the letter, all at once, and as a word that's being composed. Autocorrect, swiping and dictation weren't tried. A points key that's part of a composed word counts at once, but shows in the field until the word is finished.
- Typing a name after an Undo begins a block without points. So when you correct a star's maker, tap `+` again, or it may be sent for trimming.
- Enter on the Sort tab is like Enter in a field, so with nothing typed it adds a copy of the last block.
- A look at another screen forgets a selection, a highlighted suggestion, and the typing that Ctrl+Z could have undone.
- The words on Sort can't be selected with the mouse, since that would take the cursor.
- In a short window, a click on Same again can scroll the button from under the pointer, and a quick second click is then dropped. Enter always counts.
- The next bag replaces the list of spares to fetch, so fetch them first. They already count as in their pile, and are on its sheet in Take home.
- If a maker takes a block out of a bag anyway, its sheet still lists it, and says that the quilt is ready.
- In All blocks, Esc goes to Sort even while a menu is open, and the search and the filter are lost.
- The search doesn't know `No. 2` or `12 4`, and `2` also finds every 12” block. To find a pinned number, sort by No.
- A long cutting sheet runs on to a second page that doesn't name its quilt, so keep the pages together.
- Clear doesn't ask again if another tab sorts blocks while its question is open. A yes clears those too.
- Typing is for one tab. If two save within a few milliseconds of each other, one change may be lost without a warning.
- Once a block has been handed back, an earlier version of the page may refuse the saved day, or give that number again. So close any tab that still has the old page.
- If a saved day is refused, the page says so and starts a fresh one. It offers no download of the old one.

## Working on it

    stet run --watch      # serves the page, and shows each change that you save
    stet test             # runs the tests, a few of them in Chromium
    stet test --scripts   # also drives the built page from test/, which needs Python 3.10
    stet prove            # proves the claims

The rules and their claims are in site/src/rules, which has no vars or views.

| In site/src/rules | What it has |
|-|-|
| day.stet | The day, and what always holds of it. The methods that change it are in day/: sorting, removing, bags and setup, with lemmas beside them. |
| fit.stet, spares.stet | Whether a block fits a size, why a spare doesn't, and which pile to suggest. |
| inches.stet, draft.stet, pile_draft.stet | What a typed length, block or pile means. |
| pile.stet, makers.stet, names.stet | The piles, the makers, and how names are compared. |
| undo_memory.stet | What one tab remembers of Undo, and for how long. |
| wording.stet, ledger.stet | The sentences about blocks, and the spreadsheet. |
| unnumbered.stet | A day as it was saved before there were bags, so that it still opens. |

| In site/src | What it has |
|-|-|
| app.stet | The screens, and the claims that nothing final happens without a yes. |
| store.stet | The saved day, and what the answer is about. |
| typing.stet, field_text.stet | The block that's being typed, and a word that's still being composed. |
| keyboard.stet, points_key.stet | The keys, and how a tap of the points key is heard on each keyboard. |
| cursor.stet, scrolling.stet | The cursor, stray clicks, and scrolling in a short window. |
| bagging.stet, hand_back.stet | The question before a bag, and the Hand back button with its question. |
| colors.stet | A block's color. |

The other .stet files are views, with their styles and tests beside them. The page tests share their steps in volunteer.tests.

Some checks look like the code that they check. Keep them separate from it, or one slip would change both. They are the spec functions, `sort_by_hand`, and the paper lists in store.tests and rules/day.tests, with which long random runs are compared.

interruptions.tests compares random keys among stray clicks and other screens with the same keys in an undisturbed tab. In test/, keyboards.py sends random typing as text, in three ways, and compares it with named keys. names.py looks at where each character is drawn, on every screen, and offline.py stops the server, restarts the browser and sorts another block.

The page uses Stet's look, icons, tabs, dialog, combobox, shortcuts and data_table. It leaves out four other parts.

- It has no **toasts,** because an answer has to stay up, in large letters, until the next block.
- It doesn't use **extra/undo,** because that restores a whole earlier day, and so would take back changes to the piles too.
- It doesn't use **extra/sortable,** because a block's size decides its pile, and dragging it elsewhere could break a rule.
- It doesn't use **data_table** for the spares and the cutting sheets, which are short lists to be read or printed whole.
