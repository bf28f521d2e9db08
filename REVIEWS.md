# Reviews

## 2027-01-08, at 61d3643 (after Even out row)

**No bug found.** Everything was tried on the served page in Chromium. There was no real phone or screen reader.

- The ticket's cases, and evening out beside locks, above locks, with large minimums, twice in a row, and in the longest layout (15 tiles hanging from row 500).
- About 2,000 random steps by mouse and keys, on random layouts with locks and settings. Some 680 were Even out row, and the rest were drags, resizes, cancels and the other controls. After each, the layouts were checked for overlaps, gaps and reading order, and against what's drawn and what the browser keeps. Undo, Redo and reloads were checked along the way, and so were evened widths where no lock or minimum interfered.
- Load with CRLF, capitals, odd spaces, a byte order mark, UTF-16, text that's cut off or given twice, huge numbers, and files on either side of the size limit. Downloading, two tabs, and full storage, which warns.
- Taps and finger drags at 390 pixels, and the controls at twelve widths from 390 to 1220.

### For the owner to decide

The ticket or README.md allows each of these, but they could surprise her. The tile lines go between `wide 12 columns` and `narrow 8 columns`.

1. **Evening out can break a row up, and reverse its tiles in the narrow layout.** Load `orders at 1,1 size 6x2 min 2x2`, `carriers at 1,3 size 3x4 min 2x3` and `capacity at 4,3 size 3x4 min 2x3`, and even out the row of Storage. Storage widens into columns with nothing above them, and rises to 7,1, while Carriers stays at 1,3. It's still to the right of Carriers, but is now read first, so the narrow layout goes from Carriers, Storage to Storage, Carriers. Should "keeps the row's tiles in their order" cover the narrow layout too?
2. **A double click can even out two rows.** Load `orders at 1,1 size 4x2 min 2x2`, `on_time at 1,3 size 2x2 min 2x2` and `backlog at 3,3 size 2x2 min 2x2`, select Backlog, and double-click the button. The first press lifts Backlog to 7,1, and the second evens out its new row. So Orders today, which wasn't in the row that she chose, goes from 4 to 6 columns, and it takes two Undos to get back.
3. **A lock can leave most of a row empty.** Load `orders at 1,1 size 2x2 min 2x2`, `carriers at 3,1 size 2x4 min 2x3` and `staff at 5,3 size 2x2 min 2x2 locked`, and even out the row of Orders today. Eight columns stay free, since Carriers may not pass the lock below them. The notice says that the row is as even as locks and minimums allow, and doesn't say which tile is in the way. The ticket doesn't mention locks.
4. **The controls can cover the foot of the narrow layout.** In a window of 960 × 700, start from Control room and select Low stock. The controls hide most of the lower half of its narrow tile, which is already scrolled to the end. That's the tile whose narrow height she'd be setting.

## 2027-01-08, at 0ece7dc (a second look)

**Two bugs found.** Everything was tried on the built page in Chromium. Touches were sent through its debugging protocol, and there was no real touch screen or screen reader.

- Taps of several lengths, quick taps, two fingers, double clicks and held keys. A second mouse button, the wheel, Tab and a resized window during a drag. Clicking other controls while the keys hold a tile, and shortcuts inside dialogs.
- 569 random layouts, 479 of them with a lock or a raised minimum at the row that was evened out. The widths all matched a separate search of every sharing. 1,257 presses of the Width and Height buttons each changed the size by one cell, and never sent the tile down.
- Storage that the browser blocks, which warns, and Back after another tab's change. Dropping an empty file, a folder, two files and 99,991 lines on Load, and putting about 1 MB in its field.
- Phones held sideways, every tile at 2 × 2, dark mode, forced colors, and moves by key without `moveBefore`.

### Bugs

1. **A slow tap on a tile can remove it, lock it or change its settings.** On the first screen, in a window of 1366 × 768 with nothing selected, rest a finger on Dock traffic at x 810, y 685 for 300 ms, and lift it without moving.
   - **The right answer:** the tile is picked up, put back and selected, and nothing changes. README.md says that a finger rests on a tile to lift it, and that dropping it in its old place makes no Undo step. She pressed no button, and none was on the screen.
   - **What it did:** it removed Dock traffic, with no visible notice. That spot is where Remove appears once a tile is selected. At 738, 685 it locked the tile instead, and at 437, 731 it made Daily orders wide only. On a phone of 390 × 664, start from Control room and do the same at 301, 514: Low stock is removed.
   - Undo brings the tile back, but the browser keeps the removal, so after a reload it's gone. Rests of 300, 400 and 1,500 ms all removed it, though a real device may treat the longest as a long press. Taps of 100 and 200 ms, and a mouse, only selected it.
2. **A click just inside a tile's edge doesn't select it, and Delete then removes a tile other than the marked one.** On the first screen at 1400 × 900, click the middle of Orders today with a mouse. Click Backlog 10 pixels in from its bottom right corner, without dragging, and press Delete.
   - **The right answer:** the click selects Backlog, since README.md says to click a tile to get its controls. At the least, Delete shouldn't remove one tile while the page marks another.
   - **What it did:** Orders today stayed marked in both layouts, and the controls still named it. Backlog had no focus ring, but Delete removed it. Clicks in its bottom left corner, and 4 pixels inside its left or bottom edge, don't select it either.

### For the owner to decide

1. **Should the page support forced colors, as in Windows' high contrast?** With them on, start from Control room and click Orders today. Neither layout marks it, so only the name on the controls says which tile is selected. The bars of Causes of delay and the color keys of Storage vanish too.
2. **Tab in the top bar loses her place on the page.** At 1366 × 768, start from Control room, scroll down 400 pixels, open Load, cancel it and press Tab. The focus goes to Save, which was already in view, and the page jumps up 328 pixels.

Another tab's change still empties Undo, even if that tab starts from Blank grid and is then closed. The owner has already accepted that, in the ticket "Mend the keys, Load and two notices".
