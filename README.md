# Dashboard Tile Arranger

This is a page for laying out a dashboard. You drag and resize counters, charts and tables on a wide grid of 12 columns, and the other tiles swap, step aside, slide down or rise into the gaps. A narrow version for small screens follows as you go, and you can save both layouts as text. The figures are made up, and there's no server.

It's written in Stet, whose pages are experimental, and it has only been tried in Chromium.

## Try it

You need Stet, and Node 22.15 or later. Run this in the project's folder, and open the address that it prints:

    stet run --watch

1. Press **Start from**, and choose **Blank grid**.
2. With **Add tile**, add Orders today, On time and Open incidents, in that order.
3. Drag Orders today onto On time, and the two swap. Then pull the right side of Open incidents out to the grid's edge.
4. Click Open incidents, and press **Lock** in the controls that appear at the bottom of the window.
5. Above the narrow layout, choose **6** columns. The two counters share its top row, and the table goes below them.
6. Press **Save**, and you'll see this text. Press **Download** to keep it as dashboard.txt, and then **Close**.

   ```
   # A place is column,row. A size is columns x rows.
   wide 12 columns
     on_time     at 1,1    size 3x2    min 2x2
     orders      at 4,1    size 3x2    min 2x2
     incidents   at 7,1    size 6x4    min 3x3  locked

   # Loading keeps this number of columns, and works out the places again.
   narrow 6 columns
     on_time     at 1,1    size 3x2
     orders      at 4,1    size 3x2
     incidents   at 1,3    size 6x4
   ```

7. Start from Blank grid again. Press **Load**, paste that text over what's there, and press **Load text**. The page says "Loaded 3 tiles.", and both layouts are back.

## How the page behaves

These are the page's rules, along with those under [What is proved](#what-is-proved).

### Tiles

There are fifteen tiles, and a dashboard can have one of each. **Start from** has ready-made dashboards. A tile's minimum size is from 2 × 2 to 8 × 8, and a tile is at most 12 rows high.

Click anywhere on a tile, in either layout, to select it. Its controls let you lock it, remove it, even out its row, and set its size, its minimum size and its narrow settings. They're at the bottom of the window, and wrap where they must. In a window that's at least 600 pixels high, notices stay clear of them, and the foot of each layout can be scrolled clear.

The **reading order** goes by the tiles' top left corners, from the top down and then from left to right. Each tile shows its number.

A **lock** holds a tile's place in the wide layout only. That place may not exist in the narrow one, where the reading order wins.

### Moving and resizing

Drag a tile to move it, and pull its sides or its bottom to resize it. An outline shows where it will land, both layouts show a preview, and Escape cancels. Pressing a tile unselects any text.

If you steer a held tile back to its old place and size, every tile goes back, and dropping it there makes no Undo step. The same goes for a tile that comes back a few rows off, if it lands in its old place without passing a neighbor. A tile that's pulled past a neighbor still swaps with it, even if it then rises to its old place.

**With a finger,** rest on a tile to lift it, and tap it to get the grips that resize it. A tap of any length only selects the tile, unless it begins on a lock button that's showing. Until the finger has moved more than 8 pixels, the page doesn't scroll after it, and a locked tile shows no notice.

**With keys,** the arrows move the focused tile, Shift and the arrows resize it, and Enter drops it. Press `?` for the rest.

- Going from moving to resizing, or back, carries on from the preview, so a resize doesn't undo a swap.
- Tab stops once at each wide tile, in reading order, and drops a held one. It doesn't stop at narrow tiles, so press Enter on the wide one to reach a tile's controls.
- A focused tile that isn't selected always has a ring, however it got the focus.
- A button that turns off keeps the focus until you leave it.

### Evening out a row

**Even out row** shares a row's columns among its tiles, as evenly as it can. The row is the selected tile and those beside it whose tops are level with its own in the wide layout, including wide-only ones. It runs from side to side, free columns and all, unless a tile reaches down into it from higher up. That tile ends the row, and stays as it is.

Spare columns go one each to the leftmost tiles. Tiles underneath slide straight down where they must, in order and over any locked tile, and then gaps close upward. Minimums and locks win over evenness:

- A tile whose minimum is more than its share gets its minimum, and the others share the rest.
- A locked tile in the row keeps its place and size, even if it's the selected one. It doesn't end the row, and the tiles on each side of it share the columns on their side.
- A locked tile lower down stops any of the row's tiles that's tall enough to hit it. That tile stays on its own side of the lock, and the others share the rest. Columns that none can reach stay free, and the notice doesn't name the lock.

The tile stays selected, and the button keeps the focus. If nothing would change, a notice says so. A double click is two presses, and the second may even out the row that the tile rose into.

### The narrow layout

The narrow layout is always derived from the wide one and the tiles' settings, so it can't be dragged. It has 2 to 8 columns. You can't choose fewer than a shown tile's minimum width, and if a shown tile comes to need more, the layout widens and says so.

Its tiles stretch to fill each row. Those that are side by side share one height, and none may ask to be more than half again as tall as another. Each tile has three settings, which can be changed even while it's locked:

- **Wide only** leaves the tile out of the narrow layout, where the others keep their wide numbers. Its minimum then doesn't limit the columns, and it keeps its other two settings.
- **Full width** gives it all of the narrow columns.
- **Narrow height** is Automatic, or a number from its minimum height to 12 that stands in for its wide height. An automatic tile may stretch to match its neighbor. One with a set height never does, so the later tile goes below. Raising the minimum past that number raises it too. A new minimum changes no setting otherwise.

Settings last through moves, resizes, locks and every other edit but removing the tile. Added tiles and the ready-made dashboards have none. A wide tile that has settings is marked with a phone, or with a monitor if it's wide only.

The narrow pane gives the layout's size, and lists the wide-only tiles, each with a button that brings it back. That button doesn't select the tile, and passes the focus to its neighbor.

### Saving and loading

**Save** gives both layouts as text, and **Load** takes text, or a file of up to 100,000 bytes. You can edit the text by hand, and any Unicode space counts as a plain one. A tile's lock and settings end its wide line:

    stock at 7,1 size 6x4 min 4x3 locked wide-only full-width narrow-height 5

Save writes those that are set, in that order, and Load takes them in any order. A wide-only tile gets no narrow line.

- Load closes any gaps, and says so.
- It refuses overlaps and other mistakes in the wide layout, and any line that it can't read, and names the line. An unknown or repeated word is a mistake, and so is a narrow height that's missing or out of range.
- It keeps the number of narrow columns, but works out the narrow places again, so the narrow tiles' lines set nothing. It says so if any of them differs from the result, as a line for a wide-only tile always does.

Tab indents in Load's text, so press Escape and then Tab to reach the buttons. If Escape closes Load, it reopens with your text, until Cancel, a successful load, any change to the dashboard or a reload discards that. Opening a file replaces the text.

### Undo, and what the browser keeps

**Undo** goes back through every change since the page was opened, or since another tab changed the dashboard. Evening out a row is one step, and so is changing a setting, with all that it caused. A screen reader is told of both, and of what each Undo or Redo changed. Undo, Redo, Load and Start from replace the whole dashboard, locks and all.

The browser keeps your latest dashboard. It keeps no earlier versions, the page never prompts you, and a browser that's killed may lose the latest changes. If the kept copy turns unreadable, an open page warns you, holds on to its dashboard, and saves it at the next change.

### Known limits

- Forced colors, as in Windows' high contrast, aren't supported.
- Pressing Tab in the top bar may scroll the page up.
- In a browser that lacks `moveBefore`, a tile whose number changes may jump and not slide, except during a pointer's drag.

## What is proved

`stet prove` proves these for every input, of the functions in site/src/rules that the page calls.

- **Both layouts.** Tiles take whole cells, never overlap, stay between the sides, and are at least their minimum size. No unlocked tile has free room directly above its whole width. That all holds for the preview during a drag too.
- **Locks.** Nothing moves, resizes or removes a locked tile in the wide layout, short of unlocking it or replacing the whole dashboard. No tile can be locked below row 500.
- **Dragging.** The held tile gets the columns and the size that the pull asks for, as far as the sides and its limits allow, and a resize stops at a locked tile. No tile is lost, and no other changes size. The route that the tile took makes no difference to the preview, unless you switch between moving and resizing on the way.
- **Steering back.** The rule above is proved for a tile that's pulled back to the very place and size that it was picked up with, and not for one that's held lower down and only rises there.
- **Ending a drag.** Canceling or undoing a drag leaves every position as it was. A drop keeps exactly the preview, and the narrow layout's number of columns. Replacing the dashboard ends the drag, and gives just the new dashboard.
- **Other edits.** Adding or locking a tile, or setting its minimum, does that and changes nothing else in the wide layout. After a removal or an unlock, tiles only go straight up.
- **Settings.** Changing a tile's settings moves and resizes no wide tile, and changes no other tile's settings. It changes the number of narrow columns only when a wide-only tile is brought back and needs more, and then to just that tile's minimum width. The rules above on how long settings last, an added tile's settings and a new minimum are proved too.
- **Evening out a row.** The row's tiles keep their order from left to right in the wide layout. One may still rise into a gap, and so come earlier in the reading order and the narrow layout. No tile is lost, none changes its height, minimum or settings, and none outside the row changes its columns.
- **Undo.** Right after a change or a drop, Undo brings back the dashboard that it replaced, and so both of its layouts. An edit or a drop that changes nothing leaves Undo and Redo as they were. Redo with nothing to redo does nothing, even during a drag.
- **The narrow layout.** It has exactly the tiles that aren't wide only, in the wide reading order. One that's set to the full width has all the columns, and one with a set height has just that height.
- **Saving and loading.** The text that's saved for any dashboard loads, and gives back both layouts and every setting exactly. Two texts that differ only in their kinds of space give the same dashboard, or the same mistake. When Load closes gaps, it only moves unlocked tiles straight up.
- **No crash or hang.** Each of those edits, making the narrow layout, saving, and loading any text at all, ends without a panic, unless memory runs out.

One thing is checked on every call, and not proved: a tile has to fit the grid before the Width or Height buttons resize it (`grown_by`).

## What is only tested

Everything else rests on `stet test`, which runs many of its tests in Chromium.

- **The page's wiring.** The tests check that it calls the right rule with the right values: how a pointer or a key is turned into cells, which events drop or cancel a drag, and what the buttons do. They also drag with text selected, and follow the example above.
- **Where tiles go.** They check which neighbor swaps, steps aside or slides down, which row a tile lands in, where a new tile goes, and that settings make no difference to any of that. They try tiles that come back a few rows off, with and without passing a neighbor. In generated layouts, a tile that's pulled straight up or down never goes the other way.
- **An evened row.** Its widths, the tile that ends it, and how far the others slide or rise are compared with a plain model, which tries every way of sharing the columns.
- **Narrow sizes.** Which tiles go side by side, and the sizes that aren't set, are compared with a plain model, with and without settings.
- **The text.** The tests check how hand-edited text is read, that its mistakes are named, that saved text lists the shown tiles' narrow places, when Load says that it redid them, and when it keeps or discards its text.
- **History and storage.** What Redo or a further Undo brings back is compared with a plain list of versions. Files, the ready-made dashboards and the browser's copy are tried too, with several tabs and with storage that's cleared or full.
- **Clicks and taps.** The tests check that a click anywhere on a tile selects it, as does one with no press before it, and that a tap or a click presses only a control that was under it when it began. Fingers tap wherever a control can appear. The right button stands in for the middle one, and no real touch screen has been tried.
- **Keys and screen readers.** They check Tab's order, where the focus stays, what's announced, and that a key changes only a tile that's marked or has a ring.
- **What's drawn.** They read back the figures, the marks, and the narrow pane's size and list. They check that notices and the layouts' feet are clear of the controls at 18 widths, from 320 to 1366 pixels.

The tests can't see a text selection or a slide, so two things are checked by hand. One is selecting and copying in Save and Load. The other is that a held tile is drawn over the others, and that tiles cross as they slide.

## The code

| In site/src | What it has |
|-|-|
| rules/promises.stet, pulls.stet | The rules in SPEC.md, and what a pull asks for, in the words that the claims use |
| rules/catalog.stet, tile.stet, area.stet, dashboard.stet | The fifteen tiles, a tile's place and settings, and a whole dashboard |
| rules/bounds.stet | Why a layout can only be so long, which rules out overflow |
| rules/layout.stet, gravity.stet | The wide layout, whose type keeps those rules. push.stet only proposes places to it |
| rules/row.stet | How a row's tiles share its columns. Its plain model is in row_model.tests |
| rules/narrow.stet, shelves.stet | The narrow layout. narrow_sizes.stet only proposes sizes to it, and its plain model is in narrow_model.tests |
| rules/editor.stet, grip.stet | Drags and undo |
| rules/layout_text.stet | Saving and loading. listing.stet, line.stet and spelling.stet write the text |
| rules/presets.stet, presets/ | The ready-made dashboards |
| session.stet | The dashboard that's being edited, and every change to it |
| kept_copy.stet | The browser's copy |
| selection.stet | Which tile is selected, and how a click selects one |
| announce.stet, wording.stet | What a screen reader is told, and the phrases that it shares with the views |
| pointer.stet, taps.stet, keys.stet | Dragging, keeping a tap to the control that it began on, and the keys |
| dock_room.stet, ../dock_room.css | The room that's kept for the selected tile's controls, which the code calls the dock, and what changes at each width of window |
| tile_ids.stet, look.stet | The ids of a tile's elements, and a plainer name for a class of Stet's look |
| content/ | The figures, and the charts that show them |
| steps.tests | The helpers that the page tests share |
| the rest | The views, each with its style sheet, starting from app.stet |

The page uses Stet's look, icons, dialogs, menus, toasts, tooltips, shortcuts, uploads, data_table, code_view and undo. Of extra/sortable it uses just `dragging`, since a sortable list has an order but no cells or sizes. It leaves out extra/panes, since panes fill a box of fixed size, and here the page itself scrolls and the layouts stack on a phone.
