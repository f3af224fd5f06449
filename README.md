# Quilt Block Sorting Table

A page for the volunteer with the ruler at a guild's sewing day. Type a donated block's maker, width and height, and it says in huge letters which pile the block joins and how much to trim. Each pile is drawn as the quilt that it's becoming, with the number of blocks that it still needs.

There's no server. The day is saved in the browser, and after one visit the page opens without a network. It's written in Stet, whose pages are experimental, and has been tried only in Chromium.

## Using it

Type the name, Enter, the width, Enter, the height, Enter. A length is inches, a space, then eighths, so `12 3` is 12⅜”. `12-3`, `12 3/8` and `12.375` work too, and an inch mark counts as a space. Then pin the block's number to it.

| Key | What it does |
|-|-|
| `+` or `=` | Marks the block that's being typed as having points. So does `P`, in Width or Height. Two taps in a row unmark it |
| Enter, with nothing typed | Repeats the last maker, measurements and points |
| A digit, with nothing typed | Begins a new size from the same maker. For a name that starts with a digit, type a space first |
| Ctrl+Z or ⌘Z, with nothing typed | Undoes the last block. The Undo button works while typing too |
| Ctrl+Enter or ⌘Enter | Bags the pile that the answer names, if that's full, or else the first full one. It asks first |
| ↓ | Goes to a suggested earlier maker |
| Esc | Clears what's typed, or comes back from another screen |
| `?` | Shows the help card |

The points keys count as one tap each on any keyboard, even one that sends text without naming the key, as Android's usually do. **Pasted text counts as if it had been typed,** so each points key in it is a tap, and is left out.

On Sort, a click on anything that isn't a control leaves the cursor just where it is. After a look at another screen, typing goes on in the field that was left, after its text, or in Maker if nothing is typed. Coming back by the arrow keys leaves the focus on the tabs, until a key types or erases.

A short window follows the work. It scrolls to the answer's words after a block, an Undo or a bag, and to the field while you type. The cursor stays where it would have been, and a window that already shows both doesn't move.

**Spares** gives each misfit's reason, suggests a new pile that would use the most of them, and moves those that now fit. **All blocks** can be searched, or downloaded as a spreadsheet. **Take home** prints a cutting sheet for each bag and each pile. **Set up** has the piles, the tolerance, and the way to the next day.

### Bagging a finished quilt

A full pile has a **Bag it** button. Bagging is final, so it asks first, and nothing is bagged unasked. By keyboard, that's Ctrl+Enter, Tab, Enter, and Esc says no. The blocks go into a numbered bag, and the pile stays in its place, empty, for the next quilt.

The spares that Move would now send to that pile then join it, until it's full: first those that need no trimming, then the rest, each by lowest number. The answer gives the bag's number and the spares to fetch, until the next block, Undo or bag. What's half typed, the cursor, the block that Enter would repeat and an undone block's points all stay.

A bag keeps the name, color, size and layout that its pile had, and reads "Bag 1 (Indigo)" everywhere. It plays no part in sorting. If the last block is in a bag, Undo says so and changes nothing.

### Handing a block back

Each row of **All blocks** and of **Spares** has a **Hand back** button, for a maker who wants a block again. It's final, so it asks first, and gives the block's size and where to find it. The question starts on Cancel, so by keyboard a yes is Tab, Enter. A block from an earlier day can be handed back too. **One that's in a bag can't,** since a bag always holds one whole quilt, and its row says so in place of the button.

The block is then gone from every count, picture, suggestion, list and sheet, and from the spreadsheet. Every other block keeps its number, its pile and its trim. Its quilt needs one more, and a spare that could take the place reads "Now fits Indigo", and waits for Move.

If the answer was about that block, it says "Handed back", with the number, until the next block, Undo, bag or day. The answer about a bag stays, and no longer lists the block to fetch. If Enter would have repeated the block, there's nothing to repeat, so that the person before isn't credited.

Once today's last block has been handed back, Undo changes nothing until another block is sorted, even after a reload or a bag. It says "No. 2 was handed back, and can’t be undone". Handing back any other block leaves Undo as it is.

### The next day

**Start the next day…**, in Set up, forgets the bags and their blocks, which have gone home. So print their sheets first. The limits, the piles and the spares stay, and each block keeps its number and its trim. New blocks and bags are numbered on from the last. Undo never reaches an earlier day's block, and Enter never repeats one.

**Clear all blocks…** is for starting from nothing. It empties the piles, the basket and the bags, and both numberings start again at 1.

## What the brief left open

- **The tolerance is only for blocks that are too large.** One that's even ⅛” short never joins that pile. So the starting piles include a 12” one, for 12½” blocks that came out small.
- A block that's over by no more than the tolerance (⅛” at first, and ½” at most) is sewn as it is, with or without points. Past that it's trimmed to the exact size, by up to a limit (1” at first). A trim is the total to take off the width or the height, and the picture shows it shared between opposite edges.
- Sizes include the seam allowances. A pile may be of oblongs, and a block may be turned to fit.
- A block joins the pile nearest its size that can take it, or the earlier of two.
- **A full pile takes no more.** If it would take a block as it is, that block isn't trimmed for another pile. It joins one with room that takes it as it is, or else waits in the spare basket, with a reason such as "Indigo is full". "Now fits", Move and the suggested pile follow this too. A block that needs cutting for every pile may still be trimmed for a smaller one.
- A repeat keeps the last block's points, and a single tap of the points key always means "has points".
- After an Undo, the next block that's sorted with Maker left empty keeps the undone block's points. Has points is ticked meanwhile, and the answer says so. Two taps in a row, or unticking the box, unmark them, before, during or after typing the size. Esc brings them back.
- A typed name begins a block without points, and so does a new size that doesn't follow an Undo.
- Undo can be pressed again, and takes one block each time. Enter then repeats the block that was just undone, so it can be put back or corrected, even after a change to the set-up.
- A double click on Sort it or Undo counts once. Every click on Same again is another block.
- A spare's reason is about the piles as they are now. It stays in the basket until someone moves it.
- Where a reason says too small, and the other side is over that pile's size by more than both the tolerance and the trim limit, it gives both amounts.
- A suggested pile is never an oblong whose sides differ by less than 1”, unless that size is already on the table. In a tie, a size on the table wins, and then a square. Set up accepts any size.
- The question about bagging starts on Cancel, so that an Enter from habit bags nothing.
- For Ctrl+Enter, a spare's reason names a pile too, as in "Marigold is full", and so does the answer about a bag.
- The answer about a bag outlasts a reload, so the numbers to fetch aren't lost. Their trims are on Take home.
- An Undo that stops at a bag or a handed-back block keeps a block that was undone just before, so Enter still puts that one back.
- If another tab changes the pile while the question about bagging it is open, a yes does nothing. If it makes a bag while the question about the next day is open, that's asked again.
- A handed-back block's number may still be pinned to it, so it isn't given again until all blocks are cleared. If No. 2 is handed back, and Nos. 3 and 1 are undone, the next two blocks are Nos. 1 and 3.
- Undo never brings a handed-back block back. Once a later block has been sorted and undone, the next Undo goes past it to the one before.
- If another tab moves a block while the question about handing it back is open, that's asked again, with the new place. If it bags or removes the block, a yes does nothing.
- A name in Arabic or Hebrew is drawn in its own direction, and the numbers beside it as they are for any other. It's saved, searched and downloaded just as it was typed.
- Names that differ only by capitals or extra spaces are the same maker, and can't be given to two piles.

## Limits

- Undoing a second block, a reload or the next day forgets an undone block and its points, so it has to be typed again.
- `+`, `=` and `?` are shortcuts in every field, so they can't be typed in a name. `Ann + Bea` loses its plus and is marked as having points, even if it's pasted. `Ann & Bea` works. A keyboard that doesn't name its keys does type `?`, so use the Help button.
- **Nothing has been tried on a real phone.** Its keyboard was emulated in Chromium, sending text by the letter, all at once, and as a word that's being composed. Autocorrect, swiping and dictation weren't tried. A points key that's part of a composed word counts at once, but shows in the field until the word is finished.
- Typing a name after an Undo begins a block without points. So when you correct a star's maker, tap `+` again, or it may be sent for trimming.
- Enter on the Sort tab is like Enter in a field, so with nothing typed it adds a copy of the last block.
- A look at another screen forgets a selection, a highlighted suggestion, and the typing that Ctrl+Z could have undone.
- The words on Sort can't be selected with the mouse, since that would take the cursor.
- In a short window, a click on Same again can scroll the button from under the pointer, and a quick second click is then dropped. Enter always counts.
- The next bag replaces the list of spares to fetch, so fetch them first. They already count as in their pile, and are on its sheet in Take home.
- If a maker takes a block out of a bag anyway, its sheet still lists it, and says that the quilt is ready.
- In All blocks, Esc goes to Sort even while a menu is open, and the search and the filter are lost.
- The search doesn't know `No. 2` or `12 4`, and `2` also finds every 12” block. To find a pinned number, sort by No.
- A long cutting sheet runs on to a second page that doesn't name its quilt, so keep the pages together.
- Clear doesn't ask again if another tab sorts blocks while its question is open. A yes clears those too.
- Typing is for one tab. If two save within a few milliseconds of each other, one change may be lost without a warning.
- Once a block has been handed back, an earlier version of the page may refuse the saved day, or give that number again. So close any tab that still has the old page.
- If a saved day is refused, the page says so and starts a fresh one. It offers no download of the old one.

## The rules, and how they're kept

The rules are in site/src/rules, which has no vars or views.

### Proved

These hold for any blocks, piles and trim limit, and any tolerance up to ½”. They're about the day as it's recorded. That each key and button uses the right rule on the right block, and that the screen and the sheets show its answer truly, are only tested.

**Sorting**

- No block is ever in a pile or a bag that it's too small for, and none with points is ever marked for trimming.
- Taking off a block's trim leaves exactly its pile's size. One that's sewn as it is is never more than ½” over.
- When a block joins a pile, it's within the tolerance or the trim limit that's set then. It isn't cut at all if any pile, full or not, would take it whole. Both hold whether it's handed in, moved from the basket or fetched after a bag.
- A block that's handed in or moved joins the pile nearest its size that can take it, or the earlier in a tie. It goes to the spare basket only if none can.
- No pile has more blocks than its quilt uses, and what it still needs is the number of its empty places.

**Spares**

- A block is judged too small for a pile exactly when it is, and too big only if it's past both the tolerance and the trim limit. Its points are blamed only if it has them and could otherwise be trimmed to fit. A pile is blamed for being full only if it is.
- The amount in a reason is how far the worse side is short or over, with the block turned the better way. If one side is short and the other is over by more than both limits, the reason has both amounts.
- A reason names the first of these that there is: a full pile that would take the block as it is, a full pile that it could be trimmed for, a pile that its points keep it from, or any other pile. Among several, it names the nearest miss, or the earlier in a tie.
- A suggested new pile is a square, a size on the table, or an oblong whose sides differ by 1” or more. Counting only the spares that no pile can take now, it suits as many as it says, and no other such size suits more. There's a suggestion exactly when such a size would suit two or more.

**Changing the day**

- Undo removes the last block that's still here and gives its number back, and leaves every other block, the piles and the limits as they were. It changes nothing exactly when there's no block left from today, or the last is in a bag or has been handed back.
- The next day forgets the bags and their blocks. It keeps every other block as it was, the piles, the limits and both numberings.
- Clearing removes all the blocks and bags, starts both numberings again, and keeps the piles and the limits.
- No two blocks have the same number. A block's number is given again only after Undo or clearing. A bag's number, or a handed-back block's, is given again only after clearing.
- Only Undo, handing back, the next day and clearing remove a block. Nothing changes a block's number, maker, measurements or points.
- A block that's in a pile keeps its trim, and moves only into a bag. A pile that has blocks keeps its size.
- Adding, changing or removing a pile leaves the blocks, the limits, and the other piles and their order as they were. A change to a pile is refused only if the pile has gone, or if it has blocks and would be resized or left with too few places. Remove works on any empty pile, and on no other.
- Handing in a block, moving a spare or changing the limits changes no other block, pile, bag or limit.
- Clearing, starting the next day, handing back, bagging and removing a pile each happen only after a yes to a question. That the question names what will go, and that one yes affects just that, are only tested. If another tab causes it to be asked again, a no the second time also stops it, but that has only been tried by hand.

**Bags**

- Bagging a full pile puts just its blocks in a bag with the next number, under the pile's name, color, size and layout. Bagging any other pile changes nothing.
- It loses no block, and leaves the piles and the limits as they were. The only other blocks that move are spares, into that pile, and they're exactly the ones that are listed to fetch. Which spares those are is only tested.
- A bag holds exactly as many blocks as its quilt uses. Nothing changes it or any block in it, until the next day or clearing.

**Handing back**

- Only a block that was asked about can go. It goes if it hasn't changed since the question and isn't in a bag. Otherwise nothing changes.
- Just that block goes. Every other keeps its number, its pile and its trim, and the piles, the bags and the limits stay as they were. If it was in a pile, that needs one more, and the other piles need what they did.
- It's taken off the list of spares to fetch, and the rest of that list stays.
- If it was today's last block, Undo takes no other in its place, until another block is sorted. Bagging, moving a spare, another hand-back and a change to the set-up don't end that. That a reload doesn't, and what Undo says, are only tested.
- If it was the block to repeat, there's then none. Otherwise the block to repeat doesn't change. Which block Enter repeats, as after an Undo, is only tested.

**Typing**

- A length is only ever read as what its text says. Every length from ⅛” to 99⅞” is accepted in each of the forms `12 3`, `12-3`, `12 3/8`, `12⅜` and `12.375`.
- A block with a maker and two readable lengths is accepted. It has those lengths, and the name that was typed or else the last maker. It has points exactly when they were marked or kept from an undone block.
- Any other block, unless it's a repeat, is stopped at its first wrong field.
- A correction of an undone block, with no name typed, keeps its points unless they're unmarked. That the page remembers the undo, and any mark, until Enter is only tested.
- A repeat has the maker and measurements of the block that it repeats, and its points too, unless they've been marked or unmarked since.
- A tap of the points key marks points, and a second in a row unmarks them. Which taps count as being in a row is only tested, and so is the Has points box.
- A pile from the set-up form has the color, size and layout that were given. The form is accepted exactly when those can be read, and its name isn't empty, "Spare basket" or already taken. That the name is checked against every other pile is only tested.

### Only tested

The proofs wouldn't notice store.stet replacing the whole day. Along with the gaps named above, these are only tested:

- The keys and the cursor, how long an unmarking lasts, and that one press of Undo undoes one block. Long runs of typing, repeats, undos, hand-backs and reloads are compared with a plain list.
- That a stray click or a look at another screen doesn't change the block. Random keys are compared with the same keys in an undisturbed tab.
- That the points keys count on any keyboard, and in pasted text. test/keyboards.py sends random typing as text, in three ways, and compares it with named keys.
- That the answer or the field is in view, in several short windows, and that one which shows both doesn't move.
- That a right-to-left name reorders nothing beside it. test/names.py looks at where each character is drawn, on every screen.
- Which spares are fetched after a bag: those that Move would send, with the untrimmed ones first. Long runs of blocks, undos, moves, bags, hand-backs and days are compared with a plain list.
- Which pile Ctrl+Enter asks about, what bagging keeps of the typing, and how long the answer about a bag stays.
- Which block each Hand back button asks about, that the screen and the search stay, and how long "Handed back" does.
- All that's worded or drawn, including the sentence made from a trim or a reason, the questions that are asked, the cutting sheets and the spreadsheet.
- That other spellings of a length, such as `12 1/2` or `6"4`, are accepted.
- Which of two equally good sizes is suggested, and that extra spaces in a name are ignored.
- Saving, loading a day from an earlier release, numbering one that was saved before there were bags, and sharing a day between tabs.
- Opening without a network. test/offline.py visits the built page in Chromium, stops the server, restarts the browser and sorts another block.

### Checked as the page runs

- A saved day is refused when it's loaded if a pile is overfull, a bag isn't exactly full, the numbers are out of order, one of today's is missing but wasn't handed back, a handed-back one is in use, the tolerance is over ½”, or a block is too small, wrongly trimmed, or left whole though more than ½” over. The limits that a block was sorted under aren't saved, so it isn't checked against those again.
- A tolerance over ½” can't be set. Set up offers none.

## Working on it

    stet run --watch      # serves the page, and shows each change that you save
    stet test             # runs the tests, a few of them in Chromium
    stet test --scripts   # also drives the built page from test/, which needs Python 3.10
    stet prove            # proves the claims
    stet release          # writes the site to site/dist

In site/src, store.stet holds the saved day, typing.stet the block that's being typed, the cursor and the scrolling, keyboard.stet the shortcuts and stray clicks, bagging.stet the question before a bag, and hand_back.stet the Hand back button and its question. The other .stet files are views, with their styles and tests beside them.

The page uses Stet's look, icons, tabs, dialog, combobox, shortcuts and data_table. It leaves out these parts:

- **toasts,** because an answer has to stay up, in large letters, until the next block.
- **extra/undo,** because it restores a whole earlier day, and so would take back changes to the piles too.
- **extra/sortable,** because a block's size decides its pile, and dragging it elsewhere could break a rule.
- **data_table for the spares and the cutting sheets,** which are short lists to be read or printed whole.
