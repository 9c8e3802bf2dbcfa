# Spill

A game's small images, or *sprites*, are packed onto large ones called texture sheets. When one new icon pushes a build onto another sheet, this page shows you why, and helps you get the sheet back. You paste the sprites' sizes, and it places them one at a time by the maximal rectangles method. You can rewind to any step, try another spot or order, and export the coordinates with a report of the wasted area.

## Running it

The page is written in Stet, and runs in the browser with no server. Stet's pages are experimental, and this one has been tried only in Chromium. You need Node 22.15 or later.

    stet run --watch    # serves the page, and prints its address
    stet prove          # proves the claims
    stet test           # runs the tests, some of them in Chromium
    stet release        # writes the site to site/dist

## An example

1. Open the page. Set **Sheet width** to 100, **Sheet height** to 80, **Padding** to 0 and **Order by** to As listed. Leave the other settings as they are.

2. Select all the text in the list of sprites, and paste this over it.

   ```
   wall 60x50
   peg 20x25
   floor 100x30
   dot 5x5
   ```

3. Read the verdict at the top of the page. The peg went under the wall, where it left the floor no room.

   > **floor forced sheet 2**
   >
   > No free rectangle could take it at step 3. The last room for it went to peg at step 2.

4. Press **Find a move that saves a sheet**. The page puts the peg beside the wall and says "Moving peg at step 2 did it." The verdict changes.

   > **One sheet holds 4 sprites**
   >
   > Nothing spills. Padding and gaps waste 18.4% of the sheet.

5. Press **Export**, choose **Coordinates**, and download coordinates.csv.

   ```
   name,sheet,x,y,width,height,rotated,padding
   wall,1,0,0,60,50,false,0
   peg,1,60,0,20,25,false,0
   floor,1,0,50,100,30,false,0
   dot,1,80,0,5,5,false,0
   ```

## With your own sprites

- **Fill the list** by typing, by pasting rows from a spreadsheet, or by dropping PNGs on it to read their sizes.
- **Rewind** with the timeline or the arrow keys, or by clicking a sprite. Each step scores the free rectangles, places the sprite, splits the rectangles that it touches and discards the redundant pieces.
- **Try something else.** Each *spot* that a sprite could take says how many sheets it would end with, and using one *pins* the sprite there. You can also drag the sprites into another order, or pick from a table of every order and scoring rule.
- **Trim the last sheet** before you export, if it's mostly empty.
- **Load the export as the last build** next time, to keep its coordinates and see what changed.

## What you can rely on

It's **proved** that every sprite that fits a sheet is placed exactly once, with its padding, inside the edges and without overlap. Only a sprite that may rotate is rotated, and a new sheet opens only when the sprite has no room on the open ones. The exports hold just that packing and its wasted area, and a move that the search finds does save a sheet.

It's mostly **only tested** that a line or a file is read as you meant it, and that the page draws and says what was worked out. A sprite that's misread is packed as it was misread. [Proofs and tests](#proofs-and-tests) has the full account.

## Limits

- A list has at most 1,000 sprites, and a side is at most 16,384 pixels. The longest lists take a second or two to open, and a search through one can take a very long time, so it has a Stop button.
- A text file of over 500,000 bytes isn't added to the list.
- Quotes don't keep a name together if it has a size in it. Write `"door 2x4", 64x128`.
- A thousands comma splits a size without warning. `bg 512x1,024` is read as 512×1 with a padding of 24, so write `1024`.
- coordinates.csv is accepted as a list, and its rotated sprites come back with their sides swapped.
- The Undo button takes back a paste together with the typing after it.
- The Wasted column sorts by pixels though it shows percentages, so with trimming it can look out of order.
- The tables of spots and of waste can scroll sideways, even on a wide screen.
- A last build whose frames are scattered leaves many free rectangles, and the page draws them all. With 1,000 specks kept at random there are about 12,000, and each change takes a second or two. A contrived file can leave 250,000, which is too many to draw.
- The page reads no pixels and exports no image. It makes up sprites' colors and pictures from their names.

## The rules in detail

### Writing the list

A line has a name, a size and then any options. A size is *in one piece* if it's written with an `x` or a `×`.

    hero 64x96
    gold coin 16x16 pad 1 rotate x8
    # A row of cells is name, width, height, padding, may rotate.
    door,48,80,2,no

The options are `pad 2` or a bare number for the padding, `rotate` or `fixed` for the permission to rotate, and `x8` for numbered copies. What a line doesn't say comes from the settings. A line that can't be read, a repeated name and a sprite that's too large are left out. The page and the JSON say so, but the CSV files have no place to.

**Cells and names**

- A comma separates cells, unless it's inside quotes or a tab-separated cell. A number with such a protected comma is refused.
- Spaces of any kind and byte order marks are dropped at a cell's ends. A row is refused if a cell opens a quote and doesn't close it, and the cell's later lines are read as any others are.
- Quotes are dropped from names, so `5" disk` is exported as `5 disk`. A `×` in a name stays, though in a size or a number of copies it means `x`.
- In a line that has only spaces, quotes keep together a name that has no size in it, so `"walk 2" 32 16` is 32×16.
- A sprite with no name is named for its line. A line that's added above renames it, and can pass its pin to another sprite.

**Lines with no heading**

- Two cells of numbers just after a name are its size, even if the name has one too, so `icon 16x16,32,16` is 32×16.
- The two cells after the size are the padding and the permission, in `sword 80x20,,0` and `sword,80x20,,0` as in `sword,80,20,,0`. If the padding's cell is empty, a row is refused for a number that isn't a permission, as in `a,4,4,,2`, or that's past the permission's cell. After `sword 80x20` and a cell that isn't empty, any bare number is a padding, so `icon 16x16,32` has a padding of 32.

These lines are refused, since each has two readings.

| A line that has | Such as | Write instead |
|-|-|-|
| Nothing but numbers | `64,32,2` | `64x32 pad 2` |
| Only words, with three bare numbers in a row and no size in one piece | `walk 2 32 16` or `coin 8 8 1` | `walk 2 32x16` or `coin 8x8 pad 1` |
| A size in its first cell, a number in its second and 1 in its third | `sword 80x20,2,1` | `sword,80x20,2,1` or `icon 16x16,32x1` |
| Among its options, a bare number after `rotate`, `fixed`, `yes`, `no`, `true` or `false`, with only plain spaces between | `hero 64x96 rotate 0` | `rotate` or `fixed` alone, and `pad 2` for a padding |

The last of those holds for options under a heading too. It isn't about a name, separate cells, or a row that follows its heading's columns.

### Headings

A **heading** is a row of titles that include a width and a height, in any order. It decides what each cell means in the rows below it, up to the next heading, even if those rows came from another file.

| Title, in any case | Its cells |
|-|-|
| `name` | Any text, even all digits. If no title is `name`, a first column with an unknown title holds the names. |
| `width` or `w`, `height` or `h` | A whole number. |
| `padding` or `pad` | A whole number. If it's empty or missing, the default. |
| `rotate`, `rotation` or `may rotate` | `rotate`, `yes`, `true` or `1`, or else `fixed`, `no`, `false` or `0`. If it's empty or missing, the default. |
| Any other | Ignored, even if the title is repeated. The page names the column beside the list, and no line counts as skipped. |

- A row is refused if a cell doesn't suit its column, or is filled and lies past the last column.
- In a row that has only spaces, each word is a cell, except that a name in the first column runs up to the next number. If the titles are in the usual order, `name width height padding rotate`, the row may end in options such as `pad 1 x4`, but a bare number needs a column.
- A line with a size in one piece in its first two cells, such as `hero 64x96` or `hero, 64x96, rotate`, means the same under any heading but an unrecognized one. But a size in a name doesn't stand in for an empty width and height, as in `icon 16x16,,,8`.
- If such a line has commas or tabs, and a number under the width or the height, it follows its heading or is refused. So under `name,w,h`, `icon 16x16,32,16` is 32×16, and `icon 16x16,32` and `hero,128x128,64,` are refused. The exception is a line of just two cells, a name and a size, as a dropped PNG's `1001, 8x9` is. A spoiled row of that shape, such as `32,16x16` under `w,name,h`, is read as that line.

Two kinds of heading can't be followed. Each is reported, and so is each row that needs its titles.

- A **faulty heading** names one of the five columns twice, as `name,w,h,w` does, or is separated by spaces alone and departs from the usual order, even by an extra title. The last two rules above still hold below it, so `sword,80x20,,1` is read.
- An **unrecognized heading** is a line that would otherwise be skipped, has commas or tabs and no digit, and either has a cell that's `name` or contains both `width` and `height`, in any case. `Name,Height (px),Width (px)` and `name,size,rotate` are two. Below it, only two kinds of line give sprites: a name and a size alone, as in `gem, 20x30`, and a line without commas or tabs that has its size in one piece. Even `gem,20x30,` is reported. A line there that has a number or a size for a cell is a row, and not the next heading, unless one of its cells is `name`.

Any other heading, such as `file,x size,y size` or an unrecognized one with a digit, is only skipped. The rows below it are read as if it weren't there.

### Comments

A line that begins with `#` and a space is always a comment. With no space, it's the first of these that fits.

1. It's a heading if it has a width and a height, as `#id,h,w` has. The `#` is part of its first title, so `#w,h,name` has no width. A note such as `#swap w and h` is a faulty heading.
2. It's a row if its heading's first column isn't the names and it reaches the width and the height, as `#ff0000,a,4,5` does under `color,name,w,h`.
3. It's refused if it has a digit, as `#1 trophy,4,5` has. Put a space after a comment's `#`, or quotes around a name that begins with one.
4. It's a comment, as `#todo` is. So is `#id,name,size`, and the rows below that are read as if it weren't there, with no warning.

### Adding files

Every file that's added to the list gives it a line that isn't blank, becomes the last build, or is named in a notice. A file that's no use doesn't stop the others. A file is the first of these that fits.

1. It adds nothing if it's empty or blank, or if its name ends in `.png`, in any case, and it gives no PNG size.
2. It's taken for an export if its name ends in `.json`, or it begins with `{"` or `{}`, spaces aside. Of several exports, the last that's accepted stays.
3. A PNG gives a sprite with the file's name, without its extension or any quotes, and with `_` for a tab or a line break.
4. A text file of up to 500,000 bytes gives its lines.

### Packing

A sheet's sides are from 1 to 16,384, and Padding is from 0 to 16,384. Any other entry leaves the setting as it was, and the page gives the range, unless the field was just emptied. Padding counts as waste, and isn't shared, so two sprites with a padding of 2 are at least 4 pixels apart, and 2 from an edge.

Each order goes by a sprite's padded size, before any rotation. Any tie that's left stays as listed.

| Order | First comes | In a tie |
|-|-|-|
| Largest area | The larger area | As listed |
| Longest side | The longer side | The one whose other side is longer |
| Tallest | The taller | The wider |
| Widest | The wider | The taller |

- A spot on an earlier sheet beats any score on a later one. A sprite that isn't kept from the last build always goes in a free rectangle's top left corner, even by hand.
- The verdict names the sprite that forced the last sheet, and its *culprit*, the earlier one that took the last room for it. At that step, the sheet rings the culprit and the nearest miss, or says which other sheet has them.
- A spot's number on the sheet is its row in the table. Pointing at it lights up that spot, and clicking it does what the row's Use does, whichever boxes overlap it. Where numbers overlap, the one on top wins. Spots that have the same box share the first one's number.
- Using another spot or unpinning one drops the later pins, and dragging a sprite drops those from the first step that changes. Clear, choosing another order or rule, setting or forgetting the last build, Keep coordinates and Release each drop them all. After any other change, a pin is followed if its spot is still on offer. Otherwise it's reported as no longer applying, as when its sprite comes to be kept.

### The last build

Load a JSON export as the **last build**, by its button or by dropping it on the list, or make the current packing the last build. That leaves the list alone, sets the sheet's size and turns on **Keep coordinates**, a switch that shows only while there's a last build.

Only a file's sheet size and frames are read. The frames may be in any order, and there may be none. A file is refused, with the reason and with nothing changed, if it isn't such an export, breaks the page's limits, repeats a name or skips a sheet, or if its padded frames overlap or cross an edge.

Sprites are matched by name. With the switch on, a sprite *can stay* if its unrotated size and padding are as they were, it may rotate if its frame is rotated, and its padded frame is inside today's sheet.

1. The sprites that can stay are *kept*, and take the first steps, sheet by sheet, in the last build's order. Each takes its old position and rotation, even away from a corner.
2. Each sheet is opened by the first of its sprites that can stay and has no room on the sheets before it, which goes ahead of the rest. If there's none, that sheet is *given up*: its sprites aren't kept, and the later sheets' numbers close up.
3. All other sprites follow, by the chosen order and rule.

A kept step offers no other spot, can't be dragged, and is left alone by the search and the table of orders. In an order by hand, its sprite has the place that it had in the order before, for when it's no longer kept. After its **Release**, no sprite of that name can stay until a last build is set again, even after the switch, Clear or a reload.

Whatever the switch, each name in the last build or the packing is just one of these.

| Change | Means |
|-|-|
| new | It's only in the packing. |
| removed | It's only in the last build, even if it's now too large or unreadable. |
| resized | Its unrotated size or its padding differs. |
| moved | Only its sheet, position or rotation differs. |
| unchanged | Nothing differs. |

The page gives the counts, and the Changes tab has all but the unchanged names. On the sheet, a new sprite has a round mark and a resized one a square mark. The verdict says how many sheets the last build had, and names the first three sprites that are new or resized.

### Trimming the last sheet

With **Trim the last sheet** on, the last sheet, even if it's the only one, is cut down from the right and the bottom. Each side is the smallest power of two that still holds its sprites with their padding, or the set side if that's smaller.

- Trimming comes after packing, so the steps, their spots and the search still use whole sheets. The switch changes no frame, no pin and no other sheet, and leaves the timeline where it is.
- The switch starts off, and an example turns it off. A change of last build leaves it alone, even if that export was trimmed.
- The verdict and the table of orders give the trimmed size. The size in the verdict leads to the finished last sheet, which is drawn whole, with what's cut off shaded. If nothing can be cut, the verdict says that the sheet stays at its size.
- What's cut off isn't counted as waste, on the page or in the exports, or in how full the table calls a sheet.

### Exports

atlas.json has everything, coordinates.csv has the frames, and waste.csv has each sheet's areas and their total. On each sheet, the sprite, padding and empty areas add up to its exported width times its height.

- Sheets count from 1. A rotated sprite is turned 90° clockwise, and has its width and height swapped.
- The CSV is for programs, so names aren't escaped against a spreadsheet's formulas, such as `=1+1`.
- With a last build, the JSON has `changes`, with the lists of names `new`, `removed`, `resized` and `moved`. They're in step order, with `removed` in the last build's.
- Only with trimming on, each entry of the JSON's `sheets` has a `width` and a `height`. Those are then also the waste CSV's last columns, and are empty in its total row. `sheet_width` and `sheet_height` stay as set, so a trimmed export loads as a last build with room to grow.

### Undo, saving and examples

- Each change is one step of Undo. A run of typing in the list is one change, which begins with a paste or when you come to the field.
- In the list or a number field, Ctrl+Z and Ctrl+Shift+Z are the browser's own, and only give a text that the field has held. They reach back to when anything else last changed its text, such as a file, an example, the Undo button or another tab. To go further, use the Undo button.
- Clear empties the list and drops an order by hand, which becomes As listed. The other settings and the last build stay.
- The project is saved in the browser, with its settings, pins and last build. Undo's history isn't, and it's cleared when another tab makes a change.
- If the saved project can't be read, the page opens on the first example and says so, until that's dismissed or the project is changed. The damaged save stays as it is until a change, so a reload brings the notice back, even if it was dismissed. After a change, such as opening another example, the damaged text is kept in the browser's storage as `project.unread`.
- An example asks before it replaces the project, unless the list is blank and there's no last build, or the project is an example with nothing changed, not even a setting or a pin. The question goes away if the project changes meanwhile, as from another tab. After a yes, Undo brings the project back until the page is reloaded.

## Proofs and tests

These rules are **proved** for every list of sprites as it was read, and every setting, set of pins and last build. They're about what's worked out, and not what the page shows.

**Packing** (atlas, free_space, plan, ordering, step, project)

- Every sprite that fits a sheet is placed exactly once, and every other is listed as too large. Each has its padding on all four sides, inside a sheet of the size that was set, and nothing overlaps. Only a sprite that may rotate is rotated.
- A new sheet opens only when the sprite has no room at any position on the open ones. No sheet is empty.
- Each free rectangle is empty, each empty rectangle lies inside a free one, and no free one lies inside another. Each piece of a split survives, or is discarded and lies inside a rectangle that's still free.
- A kept step has no spots. Any other step's spots are just the ways that its sprite may lie in a free rectangle's top left corner, and none rotates a square. The step takes its pinned spot if that's on offer, and otherwise one of the best ranked.

**Rewinding and the verdict** (plan, spill, coverage, move_search)

- Rewinding gives just the placements that the export has before that step. Using another spot puts the sprite there, keeps the earlier steps and their pins, and drops the other pins.
- Each sheet after the first has one *spill*, the first step that uses it. That sprite had room just before its culprit's step, and none just after.
- The answer is "no packing can use fewer" exactly when the padded sprites' area is too much for one sheet fewer. Then no method could use fewer.
- A *move* is one press of Use. One that the search finds saves a sheet. If it finds none, no single move would, though two moves or another order might.

**The last build** (build, keeping, plan, changes, project)

- A last build is accepted exactly when it has at most 1,000 frames, repeats no name, skips no sheet, and has no padded frames that overlap or cross an edge.
- Just the sprites that can stay are kept, unless their sheet is given up. That happens only if each of them would fit, by itself, on the kept sheets before it. They may not all fit together, so they can move without saving a sheet.
- The kept steps come first, with their old positions and rotations, whatever the order, rule or pins. A sheet's number falls by just the number of earlier sheets that were given up. With the switch off or no last build, the whole list is packed in the chosen order.
- Each name in the last build or the packing is counted exactly once, by the table of changes, and no other is. The JSON lists all but the unchanged.

**Trimming and exports** (trimming, waste, frame, exporting, project)

- The last sheet is trimmed to just the size given above, and only with the switch on. That changes nothing that's read, packed or searched, and no frame or other sheet in the JSON.
- A frame has its sprite's name, size and padding, and the sheet, position and rotation that were packed.
- The areas of sprites and padding follow from the sprites' sizes, and the empty area counts every other pixel that isn't trimmed off. The waste is the padding plus the empty area. The areas add up to each sheet's exported size, and no frame or padding reaches past it.
- The JSON and the two CSV files read back as just those frames and figures, with each sheet's own size only when trimming is on. The JSON always has the size that was set.

**Reading the list** (sprite_list, list_line, row, heading)

- Each line gives all of its sprites or is reported once by its number, unless it's blank, a comment or a heading. A list gives no name twice and at most 1,000 sprites, and a line that has been read is refused only to keep to that.
- A line that begins with `#` and a space is a comment. Any other comment begins with `#`, has no digit and isn't a heading. A row with numbers under its width and height is never taken for a heading.
- Under a heading, a row with commas or tabs and a number under the width or the height gives no sprite, or the one that its cells and the defaults say. The exception is a line of just a name and a size.
- Under an unrecognized heading, a line gives sprites only if it's one cell with a size in one piece, or two cells of which the second is just such a size.

It's also proved that an example opens only after a yes, or after the project was found to have nothing to lose (app). A proof covers calls that finish, so it doesn't rule out a panic. It takes the claims of Stet's own libraries, such as json and csv, on trust.

These are **checked at run time**, wherever the compiler can't show them: that each side, padding and rectangle is in range, even in a saved project, that a last build that's saved or made from a packing would be accepted, that no sprite is kept twice, and that a spill has a culprit.

The rest is **only tested**.

- **The rest of reading** is tested with generated lines and tables, and with mixed lists that are exported and read back. That covers cells, titles, options, copies, telling one kind of line from another, and accepting a good one. So no proof ties the size, padding or permission of `hero 64x96 fixed`, or of a row of words, to what was written.
- **Files** are tested by trying each kind of content under each kind of name. No proof says that every file is added or reported, that a PNG's size or an export's frames are read rightly, or that the JSON names all that was left out.
- **The scores and their ranking,** the free rectangles that a step shows, the nearest miss and the order of the kept steps are compared with slow models that paint pixels. Those check the culprit, the search and trimming too. The orders are checked pair by pair.
- **All that the page draws, says and does** is read back by page tests, and compared with packings that were worked out by hand. That includes the example above, Undo, saving, which move the search picks, which pins a change drops, whether a project has anything to lose, and that the proved functions get the right values.

## The code

It's all in site/src. Start with atlas.stet, whose type holds the rules of packing.

- **The rules** have no vars or views.
  - rect, sprite, free_space, atlas, scoring, ordering and plan do the packing, and project has all that a person has entered.
  - step, spill and move_search explain a packing and look for a better one. narration and wording put it into words.
  - build, keeping and changes deal with the last build.
  - trimming, waste, frame and exporting make the exports.
  - png_size turns a PNG into a line, and samples has the examples.
- **reading/** turns the list into sprites. sprite_list keeps the accounts, and list_line decides what each line is. heading reads titles, row reads a line that follows them, and free_line reads one that doesn't. Those rest on cells, sizes, options and cell_values.
- **The state** is in workbench, which has the project and its history, and playhead, which has the moment that's on screen. Every change but Undo and Redo goes through edits. adding_files decides what each file is, rescue runs the search, and field_undo drops the browser's undo steps once they no longer fit a field's text.
- **The views** are laid out by app.stet, and each one's styles are beside it.
- **For proofs only,** coverage ties areas to pixels, proofs/plan relates a packing to its earlier steps, and proofs/keeping follows the last build's sheets.
- **The tests** of x.stet are in x.tests, and undo, saving and readme have the page tests that belong to no one view. helpers, page_helpers and reading/list_helpers are shared, the drawn_ files generate inputs, and pixel_model is the slow model. A spec function or a slow model is never merged with the code that it checks.

The page uses Stet's look, data_table, sortable, zoomable, code_view, undo, uploads, icons, dialog, notices, toasts, tabs, menus, tooltips and shortcuts. It leaves out extra/panes, because its three columns have to rearrange into two and then one on smaller screens, where panes would scroll instead.
