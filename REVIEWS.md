# Reviews

## 2027-01-08, at 61d3643 (after Even out row)

**No bug found.** Everything was tried on the served page in Chromium. There was no real phone or screen reader.

- The ticket's cases, and evening out beside locks, above locks, with large minimums, twice in a row, and in the longest layout (15 tiles hanging from row 500).
- About 2,000 random steps by mouse and keys, on random layouts with locks and settings. Some 680 were Even out row, and the rest were drags, resizes, cancels and the other controls. After each, the layouts were checked for overlaps, gaps and reading order, and against what's drawn and what the browser keeps. Undo, Redo and reloads were checked along the way, and so were evened widths where no lock or minimum interfered.
- Load with CRLF, capitals, odd spaces, a byte order mark, UTF-16, text that's cut off or given twice, huge numbers, and files on either side of the size limit. Downloading, two tabs, and full storage, which warns.
- Taps and finger drags at 390 pixels, and the controls at twelve widths from 390 to 1220.

### For the owner to decide

The ticket or README.md allows each of these, but they could surprise her. The tile lines go between `wide 12 columns` and `narrow 8 columns`.

1. **Evening out can break a row up, and reverse its tiles in the narrow layout.** Load `orders at 1,1 size 6x2 min 2x2`, `carriers at 1,3 size 3x4 min 2x3` and `capacity at 4,3 size 3x4 min 2x3`, and even out the row of Storage. Storage widens into columns with nothing above them, and rises to 7,1, while Carriers stays at 1,3. It's still to the right of Carriers, but is now read first, so the narrow layout goes from Carriers, Storage to Storage, Carriers. Should "keeps the row's tiles in their order" cover the narrow layout too?
2. **A double click can even out two rows.** Load `orders at 1,1 size 4x2 min 2x2`, `on_time at 1,3 size 2x2 min 2x2` and `backlog at 3,3 size 2x2 min 2x2`, select Backlog, and double-click the button. The first press lifts Backlog to 7,1, and the second evens out its new row. So Orders today, which wasn't in the row that she chose, goes from 4 to 6 columns, and it takes two Undos to get back.
3. **A lock can leave most of a row empty.** Load `orders at 1,1 size 2x2 min 2x2`, `carriers at 3,1 size 2x4 min 2x3` and `staff at 5,3 size 2x2 min 2x2 locked`, and even out the row of Orders today. Eight columns stay free, since Carriers may not pass the lock below them. The notice says that the row is as even as locks and minimums allow, and doesn't say which tile is in the way. The ticket doesn't mention locks.
4. **The controls can cover the foot of the narrow layout.** In a window of 960 × 700, start from Control room and select Low stock. The controls hide most of the lower half of its narrow tile, which is already scrolled to the end. That's the tile whose narrow height she'd be setting.
