# Dashboard Tile Arranger

A page for laying out a dashboard. Drag and resize counters, charts and tables on a 12-column grid, and the others swap, step aside, slide down or rise into the gaps. A narrow version, of 2 to 8 columns, follows beside it as you go. The figures are made up, and there's no server.

It's written in Stet, whose pages are experimental. It has only been tried in Chromium.

    stet run --watch    # serves the page, and needs Node 22.15 or later
    stet test           # runs the tests, many of them in Chromium
    stet prove          # proves the claims

## Using it

- **Move** a tile by dragging it, and **resize** it by its sides or bottom. An outline shows where it will land, and Escape cancels. Pressing a tile unselects any text. A finger rests on a tile to lift it, and taps it to get its grips. A tap of any length only selects it, unless it begins on a lock button that's showing. Until the finger has moved over 8 pixels, the page doesn't scroll after it, and a locked tile shows no notice.
- **Click** anywhere on a tile, in either layout, to select it, and then to lock it, remove it, even out its row, or set its size, its minimum size and its narrow settings.
- **With keys,** arrows move the focused tile, Shift and arrows resize it, and Enter drops it. `?` lists the rest. A focused tile that isn't selected always has a ring, however it got the focus. A button that turns off keeps the focus until you leave it.
- **The selected tile's controls** are at the bottom of the window, and wrap where they must. In a window at least 600 pixels high, notices stay clear of them, and the foot of each layout can be scrolled clear.
- **Add tile** offers fifteen tiles, one of each, and **Start from** has ready-made dashboards.
- **Save** gives both layouts as text, and **Load** takes text or a file. The browser also keeps your latest dashboard. If that copy turns unreadable, an open page warns you, keeps its dashboard and saves it at the next change. Undo goes back through every change since the page was opened, or since another tab changed it. A screen reader is told what each Undo or Redo changed.

The text can be edited by hand, and any Unicode space counts as a plain one. Load closes any gaps and says so. It refuses overlaps and other mistakes in the wide layout, and any line that it can't read, and names the line. Tab indents there, so press Escape and then Tab to reach the buttons. If Escape closes Load, it reopens with your text, until Cancel, a successful load, any change to the dashboard or a reload discards that.

    wide 12 columns
      orders      at 1,1    size 3x2    min 2x2
      incidents   at 4,1    size 5x4    min 3x3  locked

    narrow 4 columns
      orders      at 1,1    size 4x2
      incidents   at 1,3    size 4x4

## Evening out a row

**Even out row** is with the selected tile's controls. The row is that tile and those beside it whose tops are level with its own, in the wide layout, wide-only ones included. It runs from side to side, free columns and all, unless a tile reaches down into it from higher up. That one ends the row, and stays as it is.

The row's tiles keep their order, heights and settings, and share its columns as evenly as they can. Spare columns go one each to the leftmost. Tiles underneath slide straight down where they must, in order and over any locked tile, and then gaps close upward. No tile outside the row changes its columns. The order that's kept is from left to right only, so a tile that rises may come earlier in the narrow layout.

The ticket doesn't mention locks or minimums. Both always hold, so they win over evenness:

- **A tile whose minimum is more than its share** gets its minimum, and the others share the rest.
- **A locked tile in the row** keeps its place and size, even if it's the selected one. It doesn't end the row: the tiles on each side of it share the columns on their side.
- **A locked tile lower down** stops any of the row's tiles that's tall enough to hit it, as it stops a resize. That tile stays on its own side of the lock, and the others share the rest. Columns that none can reach stay free, and the notice doesn't name the lock.

It's one Undo step, and is announced. The tile stays selected, and the button keeps the focus. If nothing would change, a notice says so, and Undo and Redo stay as they were. A double click is two presses, and the second may even out the row that the tile rose into.

## Tailoring the narrow layout

Each tile has three settings, which go with its other controls. None of them moves or resizes a wide tile.

- **Wide only** leaves it out of the narrow layout, where the others keep their wide numbers. Its minimum then doesn't limit the narrow columns. Leaving it out never changes their number, and bringing it back widens them if it must, and says so. It keeps its other two settings.
- **Full width** gives it all of the narrow columns.
- **Narrow height** is Automatic, or a number from its minimum height to 12, which stands in for its wide height. Raising the minimum past that number raises it too, and lowering the minimum doesn't.

Narrow tiles that are side by side fill the width and share one height, and none may ask to be more than half again as tall as another. An automatic tile may stretch to match its neighbor. One with a set height never does, so the later tile goes below.

Settings can be changed on a locked tile, and last through every edit but removing it. Added tiles and the ready-made dashboards have none. Each change is one Undo step, with all that it caused, and is announced. A wide tile that has settings is marked with a phone, or with a monitor if it's wide only. The narrow pane gives its size, and lists the wide-only tiles, each with a button that brings it back. That button doesn't select the tile, and passes the focus to its neighbor. Tab doesn't stop at narrow tiles, so with keys, press Enter on the wide one.

In the text, settings end a tile's wide line:

    stock at 7,1 size 6x4 min 4x3 locked wide-only full-width narrow-height 5

Save writes those that are set, in that order, and gives a wide-only tile no narrow line. Load takes them and `locked` in any order. It refuses an unknown or repeated word, and a height that's missing or out of range. Narrow lines set nothing, and one for a wide-only tile counts as differing from the result.

## Where the brief was open

- **A lock holds a place in the wide layout only.** In the narrow one the reading order wins, since a locked tile's wide place may not exist there. Undo, Load and Start from replace the whole dashboard, locks and all.
- **The narrow layout is always derived,** from the wide one and the tiles' settings, and can't be dragged. It has 2 to 8 columns, and its tiles stretch to fill each row. Load keeps its number of columns, works out its places again, and says so if any narrow line differs from them.
- **Reading order** goes by top left corners, from the top down and then from left to right. Each tile shows its number. Tab stops once at each wide tile in that order, and drops a held one. In a browser that lacks `moveBefore`, a tile whose number changes may jump and not slide, except during a pointer's drag.
- **With keys, going from moving to resizing starts from the preview,** and so does going back, so a resize doesn't undo a swap.
- **Steering a held tile back to its old place and size puts every tile back,** and dropping it there makes no Undo step. So does bringing it back a few rows off, if it lands there without passing a neighbor. A tile that's pulled past a neighbor, and only rises to its old place, still swaps.
- **A minimum wins over the number of columns.** Too few can't be chosen, and a shown tile that needs more widens the narrow layout.
- **There are no kept versions, and no prompts.** Another tab's change empties Undo, opening a file replaces Load's text, and a browser that's killed may lose the latest changes.
- **Forced colors,** as in Windows' high contrast, aren't supported.
- **Tab in the top bar** may scroll the page up.
- **Limits:** a minimum is from 2 × 2 to 8 × 8, a tile is at most 12 rows high, and none can be locked below row 500. Load opens no file of over 100,000 bytes.

## The rules, and how they're kept

These are **proved** for every input, of the functions in rules/ that the page calls.

- **Both layouts.** Tiles take whole cells, never overlap, stay between the sides, and are at least their minimum size. No unlocked tile has free room directly above its whole width. That all holds for the preview during a drag too.
- **Locks.** Nothing moves, resizes or removes a locked tile in the wide layout, short of unlocking it or replacing the whole dashboard, as Undo, Redo, Load and Start from do. None is locked below row 500.
- **Dragging.** The held tile gets the columns and the size that the pull asks for, as far as the sides and its limits allow, and a resize stops at a locked tile. No tile is lost, and no other changes size. The route that the tile took makes no difference to the preview, unless you switch between moving and resizing on the way.
- **Steering back.** When a key or the pointer pulls the held tile back to the very place and size that it was picked up with, every tile is back. That doesn't cover a tile that's held lower down and only rises to its old place. A drop with every tile where it was changes nothing, and leaves Undo and Redo as they were.
- **Ending a drag.** A drag changes only a preview, so canceling it or undoing it leaves every position as it was. A drop keeps exactly the preview, and the narrow layout's number of columns. Replacing the dashboard ends the drag, and gives just the new dashboard.
- **Other edits.** Adding or locking a tile, or setting its minimum, does that and changes nothing else in the wide layout. After a removal or an unlock, tiles only go straight up.
- **Settings.** Changing a tile's settings, even a locked one's, moves and resizes no wide tile, and changes no other's settings. It changes the number of narrow columns only when a wide-only tile is brought back and needs more, and then to just that tile's minimum width. Moves, resizes, locks and the removal of other tiles keep every setting, and an added tile has none. A new minimum raises a set narrow height that's below it, and changes no other setting.
- **Evening out a row** keeps the row's tiles in their order from left to right in the wide layout. One may still rise into a gap, and so come earlier in the reading order and the narrow layout. No tile is lost, none changes its height, minimum or settings, and none outside the row changes its columns. The widths that the row gets are only tested.
- **Undo** right after a change or a drop brings back the dashboard that it replaced, and so both of its layouts. An edit that changes nothing leaves Undo and Redo as they were. Redo with nothing to redo does nothing, even during a drag.
- **The narrow layout** has exactly the tiles that aren't wide only, in the wide reading order. One that's set to the full width has all the columns, and one with a set height has just that height.
- **Saving and loading.** The text that's saved for any dashboard loads, and gives back both layouts and every setting exactly. Two texts that differ only in their kinds of space give the same dashboard, or the same mistake. When Load closes gaps, it only moves unlocked tiles straight up.
- **No crash or hang.** Each of those edits, making the narrow layout, saving, and loading any text at all, ends without a panic, unless memory runs out.

The proofs stop at rules/. These are **only tested:**

- That the page calls the right rule with the right values: turning a pointer or a key into cells, which events drop or cancel a drag, and what the buttons do. Drags are also tried with text selected. The tests can't see a selection, so selecting and copying in Save and Load is checked by hand.
- Which neighbor swaps, steps aside or slides down, which row a tile lands in, where a new tile goes, and that settings make no difference to any of that. Generated layouts check that a tile that's pulled straight up or down never goes the other way.
- That an evened row is as even as it can be, with spare columns on the left, that a tile which ends it stays put, and how far the others slide or rise. They're compared with a plain model, which tries every way of sharing the columns.
- Which narrow tiles go side by side, and the sizes that aren't set. They're compared with a plain model, with and without settings.
- That a tile which comes back a few rows off puts the others back, and that one which has passed a neighbor doesn't.
- How text that's been edited by hand is read, that its mistakes are named, that Load says when it redid the narrow layout, and that saved text lists the shown tiles' narrow places too.
- Which dashboard Redo or a further Undo brings back, which is compared with a plain list of versions.
- That a tap or a click presses only a control that was under it when it began. Fingers tap wherever a control can appear, in Chromium, but no real touch screen has been tried.
- That a click anywhere on a tile selects it, and that a key changes only a tile that's marked or has a ring. The tests have no middle button, so they use the right one.
- Tab's order, where the focus stays, what's announced, and when Load keeps or discards its text.
- Files, the ready-made dashboards, and what the browser keeps, with several tabs or with storage that's cleared or full.
- That notices and the layouts' feet are clear of the controls, at 18 widths from 320 to 1366 pixels.
- All that's drawn, including the figures, the marks, and the narrow pane's size and list. While it's held, a tile is drawn over the others, and tiles cross as they slide. The tests can't see a slide, so that's checked by hand.

One thing is **checked on every call,** and not proved: that a tile fits the grid before the Width or Height buttons resize it (`grown_by`).

## The code

| In site/src | |
|-|-|
| rules/promises.stet, pulls.stet | The brief's rules, and what a pull asks for, in the words that the claims use |
| rules/bounds.stet | Why a layout can only be so long, which rules out overflow |
| rules/layout.stet, gravity.stet | The wide layout, whose type keeps those rules. push.stet only proposes places to it |
| rules/row.stet, row_model.tests | How a row's tiles share its columns, and the plain model that it's compared with |
| rules/narrow.stet, shelves.stet | The narrow layout. narrow_sizes.stet only proposes sizes to it |
| rules/narrow_model.tests | The plain model that it's compared with |
| rules/editor.stet, grip.stet | Drags and undo |
| rules/layout_text.stet | Saving and loading. listing.stet, line.stet and spelling.stet write the text |
| session.stet, pointer.stet, taps.stet, keys.stet | The page's state and its input |
| content/ | The figures, and the charts that show them |
| the rest | The views, each with its style sheet |

The page uses Stet's look, icons, dialogs, menus, toasts, tooltips, shortcuts, uploads, data_table, code_view and undo. Of extra/sortable it uses just `dragging`, since a sortable list has an order but no cells or sizes. It leaves out extra/panes, since panes fill a box of fixed size, and here the page itself scrolls and the layouts stack on a phone.
