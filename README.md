# Quilt Block Sorting Table

A page for the volunteer with the ruler at a guild's sewing day. Type a donated block's maker, width and height, and it says in huge letters which pile the block joins and how much to trim. Each pile is drawn as the quilt that it's becoming, with the number of blocks that it still needs.

There's no server. The day is saved in the browser, and after one visit the page opens without a network. It's written in Stet, whose pages are experimental, and has been tried only in Chromium.

## Using it

Type the name, Enter, the width, Enter, the height, Enter. A length is inches, a space, then eighths, so `12 3` is 12⅜”. `12-3`, `12 3/8` and `12.375` work too. Then pin the block's number to it.

| Key | What it does |
|-|-|
| `+` or `=` | Marks the block that's being typed as having points, or unmarks it. So does `P`, in Width or Height |
| Enter, with nothing typed | Repeats the last maker, measurements and points |
| A digit, with nothing typed | Begins a new size from the same maker. For a name that starts with a digit, type a space first |
| Ctrl+Z or ⌘Z, with nothing typed | Undoes the last block. The Undo button works while typing too |
| ↓ | Goes to a suggested earlier maker |
| Esc | Clears what's typed, or comes back from another screen |
| `?` | Shows the help card |

**Spares** gives each misfit's reason, suggests a new pile that would use the most of them, and moves those that now fit. **All blocks** can be searched, or downloaded as a spreadsheet. **Take home** prints a cutting sheet for each pile. **Set up** has the piles, the tolerance, and a way to start a new day.

## What the brief left open

- **The tolerance is only for blocks that are too large.** One that's even ⅛” short never joins that pile. So the starting piles include a 12” one, for 12½” blocks that came out small.
- A block that's over by no more than the tolerance (⅛” at first) is sewn as it is, with or without points. Past that it's trimmed to the exact size, by up to a limit (1” at first). A trim is the total to take off the width or the height, and not the amount for each edge.
- Sizes include the seam allowances. A pile may be of oblongs, and a block may be turned to fit.
- A block joins the pile nearest its size that can take it, or the earlier of two. A full pile takes no more, so a later block may be trimmed for a smaller pile.
- A repeat keeps the last block's points, and the first tap of the points key always means "has points". A block with new measurements starts without them.
- Undo can be pressed again, and takes one block each time. Enter then repeats the block that was just undone, so it can be put back or corrected.
- A spare's reason is about the piles as they are now. It stays in the basket until someone moves it.

## The rules, and how they're kept

The rules are in site/src/rules, which has no vars or views. These are **proved**, for any blocks, piles and limits:

- No block is ever in a pile that it's too small for, and none with points is ever marked for trimming.
- Taking off a block's trim leaves exactly its pile's size. When a block is sorted, its trim is within the limit, and it isn't cut at all if a pile with room would take it whole.
- A block is sent to the spare basket only if no pile can take it.
- A block is judged too small for a pile exactly when it is, and its points are blamed only if it has them and could otherwise be trimmed to fit.
- No pile has more blocks than its quilt uses, and what it still needs is the number of its empty places.
- Undo removes the last block, and leaves every other block, the piles and the limits as they were.
- Handing in a block, moving a spare, or changing the piles or the limits never moves any other block.
- A repeat has the maker and measurements of the block that it repeats, and its points too unless the key was tapped.
- The page calls for all blocks to be cleared only after someone has confirmed it.

The rest is **only tested**: reading and writing lengths, the keys and the cursor, which block Enter repeats, that the nearest pile is the one a person would pick, which pile a reason names and by how much it was missed, the suggested new pile, saving and sharing a day between tabs, the spreadsheet, and all that's worded or drawn. A saved day is checked when it's loaded, and is refused if a pile is overfull or one of its blocks is too small or wrongly trimmed. Opening without a network was tried by hand, and has no test.

Use one tab for typing. If two save within a few milliseconds of each other, the browser may lose one change.

## Working on it

    stet run --watch    # serves the page, and shows each change that you save
    stet test           # runs the tests, a few of them in Chromium
    stet prove          # proves the claims
    stet release        # writes the site to site/dist

In site/src, store.stet holds the saved day, typing.stet the block that's being typed, and keyboard.stet the shortcuts. The other .stet files are views, with their styles and tests beside them.

The page uses Stet's look, icons, tabs, dialog, combobox, shortcuts and data_table. It leaves out these parts:

- **toasts,** because an answer has to stay up, in large letters, until the next block.
- **extra/undo,** because it restores a whole earlier day, and so would take back changes to the piles too.
- **extra/sortable,** because a block's size decides its pile, and dragging it elsewhere could break a rule.
- **data_table for the spares and the cutting sheets,** which are short lists to be read or printed whole.
