# Spill

One new icon has pushed your game onto a second texture sheet. This page shows why, and helps you get the sheet back. It packs sprites one at a time by the maximal rectangles method, and lets you rewind to any step.

It's written in Stet, and runs in the browser with no server. Stet's pages are experimental, and this one has been tried only in Chromium.

    stet run --watch    # serves it, and prints the address
    stet prove          # proves the claims
    stet test           # needs Node 22.15 or later, and Chromium
    stet release        # writes the site to site/dist

## Using it

1. **Paste your sprites,** or drop PNGs on the list to read their sizes.

       hero 64x96
       gold coin 16x16 pad 1 rotate x8
       # A row of cells is name, width, height, padding, may rotate.
       door,48,80,2,no

2. **Read the verdict.** It names the sprite that forced the last sheet, and the earlier one that took the last room for it. At that step, the sheet rings that *culprit* and the nearest miss, or says which other sheet has them.
3. **Rewind** with the timeline or the arrow keys, or by clicking a sprite. Each step scores the free rectangles, places the sprite, splits the rectangles that it touches and discards the redundant pieces.
4. **Try something else.** Each spot says how many sheets it would end with, and using one *pins* the sprite there. You can also have the page search for one move that saves a sheet, drag the sprites into another order, or pick from a table of every order and scoring rule.
5. **Export** the coordinates and the wasted area, as JSON or CSV. If the last sheet is mostly empty, **trim** it first.
6. **Start from the last build** next time, to keep its coordinates and see what changed.

## Rows from a spreadsheet

A **heading** is a row of titles that include a width and a height, in any order. It decides what each cell means in the rows below it, up to the next heading, even if those rows came from another file.

| Title, in any case | Its cells |
|-|-|
| `name` | Any text, even all digits. If no title is `name`, a first column with an unknown title holds the names. A sprite with no name is named for its line, so a line that's added above renames it, and can pass its pin to another sprite. |
| `width` or `w`, `height` or `h` | A whole number. |
| `padding` or `pad` | A whole number. If it's empty or missing, the default. |
| `rotate`, `rotation` or `may rotate` | `rotate`, `yes`, `true` or `1`, or else `fixed`, `no`, `false` or `0`. If it's empty or missing, the default. |
| Any other | Ignored, even if the title is repeated. The page names the column beside the list, and no line counts as skipped. |

- A row is refused if a cell doesn't suit its column, or is filled and lies past the heading's last column.
- A row that has only spaces follows its heading too. Each word is a cell, except that a name in the first column runs up to the next number. If the titles are in the usual order, it may end in options such as `pad 1 x4`, but a bare number needs a column.
- A heading can't be followed if it names one of the five columns twice, or is separated by spaces alone and departs from `name width height padding rotate`, even by an extra title. It's refused, and so is each row that it would govern.
- A line that would otherwise be skipped is an **unrecognized heading** if it has commas or tabs and no digit, and either has a cell that's `name` or contains both `width` and `height`, in any case. `Name,Height (px),Width (px)` and `name,size,rotate` are two. It can't be followed either, and its message gives the titles to use. Up to the next heading, only two kinds of line give sprites: a name and a size alone, as in `gem, 20x30`, and a line without commas or tabs that has its size in one piece. Every other row is reported, even `gem,20x30,`. A line there that has a number or a size for a cell is a row, and not the next heading, unless one of its cells is `name`.
- **Any other heading that the page doesn't recognize is only skipped,** such as `file,x size,y size` or one with a digit. The rows below it are read as if it weren't there. The same goes for one that's taken for a comment, such as `#id,name,size`, which isn't reported at all.
- A row with commas or tabs that has a number under the width or the height follows its heading or is refused, even if it also has a size in one piece. So under `name,w,h`, `icon 16x16,32,16` is 32×16, and `icon 16x16,32` and `hero,128x128,64,` are refused. The one exception is a line of just two cells, a name and such a size, as a dropped PNG's `1001, 8x9` is. A spoiled row of that shape, such as `32,16x16` under `w,name,h`, is read as that line.
- Any other line that has its size in one piece, such as `hero 64x96` or `hero, 64x96, rotate`, means the same under any heading but an unrecognized one. The size has to be in the line's first two cells, and one in a name doesn't stand in for an empty width and height, as in `icon 16x16,,,8`.
- A line that begins with `#` and a space is always a comment. With no space, it's the first of these that fits:
  - A heading, such as `#id,h,w`. The `#` is part of its first title, so `#w,h,name` has no width and isn't one. A note such as `#swap w and h` is one, and can't be followed.
  - A row, if its heading's first column isn't the names and it reaches the width and the height, as `#ff0000,a,4,5` does under `color,name,w,h`.
  - Refused, if it has a digit, as `#1 trophy,4,5` has. Put a space after a comment's `#`, or quotes around a name that begins with one.
  - A comment, such as `#todo`.

These rules are about **cells**.

- With no heading, the two cells after the size are the padding and the permission to rotate, in `sword 80x20,,0` and `sword,80x20,,0` as in `sword,80,20,,0`. If the padding's cell is empty, a row is refused for a number that isn't a permission, as in `a,4,4,,2`, or that's past the permission's cell. After `sword 80x20` and a cell that isn't empty, any bare number is a padding. So with no heading, the spoiled row `icon 16x16,32` has a padding of 32.
- Two cells of numbers just after a name are its size, even if the name has one too, so `icon 16x16,32,16` is 32×16. But with no heading, such a row is refused if its third cell is 1, which could be a permission, as in `sword 80x20,2,1`. Write `sword,80x20,2,1`, or `icon 16x16,32x1`.
- A comma inside quotes, or inside a tab-separated cell, is part of that cell. A number with such a comma is refused.
- **Any other comma separates cells.** So with no heading, `sky,1,024,512` is a 1×24 sprite with a padding of 512, and the page can't tell that you meant otherwise. Write `1024`.
- With no heading, a line of words is refused if it has three bare numbers in a row and no size in one piece, as `walk 2 32 16` and `coin 8 8 1` have. Write `walk 2 32x16` or `coin 8x8 pad 1`.
- A line is refused if, among its options, a bare number follows `rotate`, `fixed`, `yes`, `no`, `true` or `false` with only spaces between, as in `hero 64x96 rotate 0`. Write `rotate` or `fixed` alone, and `pad 2` for a padding. This isn't about a name, separate cells, or a row that follows its heading's columns.
- In a line that has only spaces, quotes keep a name together, so `"walk 2" 32 16` is 32×16.
- Quotes are dropped from names, so `5" disk` is exported as `5 disk`. Spaces of any kind and byte order marks are dropped at a cell's ends.
- A cell can't go on to a second line, so a row is refused if a cell opens a quote and doesn't close it. The rest of that cell is read as any other line is.
- In a size or a number of copies, `×` means `x`. In a name it stays as it is.

## Orders and their ties

Each goes by a sprite's padded size, as it's listed and before any rotation.

| Order | First comes | In a tie |
|-|-|-|
| Largest area | The larger area | As listed |
| Longest side | The longer side | The one whose other side is longer |
| Tallest | The taller | The wider |
| Widest | The wider | The taller |

Any tie that's left stays as listed.

## The last build

Load a JSON export as the **last build**, by its button or by dropping it on the list, or make the current packing the last build. That sets the sheet's size and turns on **Keep coordinates**. The list stays. The last build is saved with the project, outlasts Clear, and can be forgotten.

Only a file's sheet size and frames are read. It's refused, with the reason and with nothing changed, if it isn't such an export, breaks the page's limits, repeats a name or skips a sheet, or if its padded frames overlap or cross an edge.

Sprites are matched by name. With the switch on, a sprite *can stay* if its unrotated size and padding are as they were, it may rotate if its frame is rotated, and its padded frame is inside today's sheet.

1. The sprites that can stay are *kept*, and take the first steps, sheet by sheet, in the last build's order. Each takes its old position and rotation, even away from a corner.
2. Each sheet is opened by the first of its sprites that can stay and has no room on the sheets before it, which goes ahead of the rest. If there's none, that sheet is *given up*: its sprites aren't kept, and the later sheets' numbers close up.
3. All other sprites follow, by the chosen order and rule.

A kept step offers no other spot, can't be dragged, and is left alone by the search and the table of orders. After its **Release**, that sprite can't stay until a last build is set again. Setting or forgetting the last build, using the switch, and Release each drop the pins, and each is one step of Undo.

Whatever the switch, each name in the last build or the packing is just one of these:

| Change | Means |
|-|-|
| new | It's only in the packing. |
| removed | It's only in the last build, even if it's now too large or unreadable. |
| resized | Its unrotated size or its padding differs. |
| moved | Only its sheet, position or rotation differs. |
| unchanged | Nothing differs. |

The page gives the counts, and the Changes tab has all but the unchanged names. On the sheet, a new sprite has a round mark and a resized one a square mark. The verdict says how many sheets the last build had, and names the first three sprites that are new or resized. The JSON gains `changes`, with the lists of names `new`, `removed`, `resized` and `moved`. They're in step order, with `removed` in the last build's.

## Trimming the last sheet

**Trim the last sheet** starts off. It's saved with the project, keeps the pins, and is one step of Undo.

With it on, the last sheet, even if it's the only one, is cut down from the right and the bottom. Its width is the smallest power of two that still holds its sprites with their padding, or the set width if that's smaller. Its height is found the same way, separately. Trimming comes after packing, so the steps, their spots and the search still use whole sheets.

- The verdict and each entry in the table of orders give the trimmed size, and the finished packing shows the cut.
- Waste leaves out what was cut off, on the page and in the exports. So does how full the table calls a sheet.
- In the JSON, each entry of `sheets` gains `width` and `height`. `sheet_width` and `sheet_height` stay as set, so a trimmed export loads as a last build with room to grow.
- The waste CSV gains `width` and `height` as its last columns, which are empty in the total row.

With the switch off, no export has those fields or columns. The switch changes no frame, and no sheet but the last. On each sheet, the sprite, padding and empty areas add up to its exported width times its height.

## The rules that it keeps

The rules in these tables are **proved** for every list of sprites, sheet size, order, scoring rule, set of pins and last build, with trimming on or off. They share two gaps:

- **They're about the sprites as they were read.** That a line or a dropped file gives the size, padding and permission that you meant is mostly just tested. A sprite that's misread is packed as it was misread, and no proof says that every dropped file is added or reported.
- **They're about what's worked out, and not what's shown.** The page's words, drawings and buttons are only tested, but for one rule about examples, below.

| Packing | Where |
|-|-|
| Every sprite that fits a sheet is placed exactly once, and every other is listed as too large. Ordering the list drops and repeats nothing. The sheets have the size that was set. | plan.stet, ordering.stet, project.stet |
| Each sprite has its padding on all four sides, and is inside the sheet's edges with it. | atlas.stet |
| No two sprites overlap, and nor does their padding. | atlas.stet |
| Only a sprite that may rotate is rotated. | atlas.stet |
| A new sheet opens only when the sprite has no room at any position on the open ones. No sheet is empty. | atlas.stet |
| Each free rectangle is empty, each empty rectangle lies inside a free one, and no free one lies inside another. | atlas.stet, free_space.stet |
| Each piece of a rectangle that's split is kept or discarded, and a discarded one lies inside a rectangle that's still free. | free_space.stet |
| A kept step has no spots. Any other step's spots are all the ways that its sprite may lie in a free rectangle's top left corner, and no others. None of them rotates a square. | atlas.stet, step.stet |
| Each step that isn't kept takes its pinned spot if that's on offer, and otherwise one of the best ranked. How spots are ranked is only tested. | plan.stet |

| Rewinding, and the verdict | Where |
|-|-|
| Rewinding to a step gives just the placements that the exported packing has before that step. | plan.stet |
| Using another spot puts the sprite there, keeps the earlier steps and their pins, and drops the other pins. | plan.stet |
| Each sheet after the first has one *spill*, which is the first step that uses it. | spill.stet |
| A sprite that found no room still had some just before its culprit's step, and had none just after. | spill.stet |
| The answer is "no packing can use fewer" exactly when the padded sprites' area is too much for one sheet fewer. Then no method that keeps these rules could use fewer. | spill.stet, coverage.stet |
| A move that the search finds saves a sheet. If it finds none, no single move would, though two moves or another order might. A *move* is one press of Use, which drops the later pins and packs the rest afresh. | move_search.stet |

| The last build | Where |
|-|-|
| A last build is accepted exactly when it has at most 1,000 frames, repeats no name, skips no sheet, and has no padded frames that overlap or cross an edge. Reading its sheet size and frames from the file is only tested. | build.stet |
| The sprites that can stay are kept, unless their sheet is given up, and no others are. A sheet is given up only if each of its sprites that can stay would fit, by itself, on the kept sheets before it. They may not all fit together, so they can move without saving a sheet. | keeping.stet |
| A kept sprite has its old position and rotation, whatever the order, rule or pins, and a search only changes pins. Its sheet's number falls by just the number of earlier sheets that were given up. | keeping.stet, project.stet |
| The kept steps come first. Their order among themselves is only tested. With Keep coordinates off or no last build, nothing is kept, and the whole list is packed in the chosen order. | plan.stet, project.stet |
| Each name in the last build or the packing is counted exactly once, as new, removed, resized, moved or unchanged, by the table of changes. No other name is counted. The JSON lists all but the unchanged, each under its change. | changes.stet, project.stet, exporting.stet |

| Trimming | Where |
|-|-|
| With trimming on, each side of the last sheet is the smallest power of two that holds its padded sprites, or the set side if that's smaller. Every other sheet is whole, as is the last with trimming off. | trimming.stet |
| Trimming changes nothing that's read, packed or searched, and no frame in the JSON. Of the JSON's areas, it changes only the last sheet's and the total. Each earlier sheet is given the set size. | project.stet, exporting.stet |
| On each sheet, the sprite, padding and empty areas add up to its exported width times its height, and no frame or padding reaches past those. | exporting.stet |

| Reading and exporting | Where |
|-|-|
| Each line gives one or more sprites, or is reported once by its number, unless it's blank, a comment or a heading. No line is added in part. | sprite_list.stet |
| A line that begins with `#` and a space is a comment. Any other comment begins with `#`, has no digit and isn't a heading. A row with numbers under its heading's width and height is never taken for a new heading. The rest of telling comments and headings from rows is only tested. | sprite_list.stet |
| A list gives no name twice, and at most 1,000 sprites. Once a line has been read, its sprites are refused only to keep to that. | sprite_list.stet, project.stet |
| Under a heading, a row with commas or tabs and a number under the width or the height gives one sprite or none. That sprite has the name, size, padding and permission in its cells, with the default for an empty or missing padding or permission. The exception is a line of just a name and a size, such as `1001, 8x9`. | sprite_list.stet, heading.stet |
| Under an unrecognized heading, a line gives sprites only if it's one cell with a size in one piece, or two cells of which the second is just such a size. Which lines are unrecognized headings is only tested. | sprite_list.stet |
| A frame has its sprite's name, size and padding, and the sheet, position and rotation that were packed. Frames keep their padding from each other and from the edges. | exporting.stet, project.stet |
| For each sheet and in all, the areas of sprites and padding follow from the sprites' sizes. The empty area counts every other pixel that isn't trimmed off. The waste is the padding plus the empty area. | waste.stet, coverage.stet |
| The JSON and the two CSV files read back as just those frames and figures. The JSON and the waste CSV have each sheet's own size when trimming is on, and only then. The JSON always has the size that was set. That it names every sprite and line that was left out is only tested. | exporting.stet |

A proof covers calls that finish, including those that a claim makes, so it doesn't rule out a panic. It takes the claims of Stet's own libraries, such as json and csv, on trust.

One rule about the page's buttons is proved in part: an example opens only after a yes, or after the project was found to have nothing to lose (app.stet). Finding that out is only tested, and so is that the menu has no other way to open one.

These are **checked at run time**, wherever the compiler can't show them: that each side, padding and rectangle is in range, including in a saved project, that a saved last build would be accepted, as would a packing that's made the last build, that no sprite is kept twice, and that a spill has a culprit at all.

The rest is **only tested**:

- The rest of reading the list, dropped files and PNGs: splitting a line into cells, what each title means, telling rows from other lines, reading those others, refusing a line with two readings or with a number after its permission, how many copies a line gives, and that a good line is accepted. So no proof ties the size, padding or permission of `hero 64x96 fixed`, or of a row of words, to what was written. Generated rows of words are compared with the same rows with commas. Generated tables check that a spoiled row is reported, that the order of the columns changes no sprite, and that no row is misread under an unrecognized heading.
- The whole way from text to files. Generated lists that mix words, rows, headings, comments, mistakes and odd names are exported, read back and compared with what was written. That also holds the JSON to its field names.
- The scores, the order of a step's spots, the free rectangles that a step shows, and the nearest miss. Generated plans with pins are compared with a slow model that paints pixels, which checks the culprit and the search too.
- What each order sorts by, and its ties. Generated lists are checked pair by pair against the table of orders.
- The order of the kept steps, and which one opens a sheet. Generated last builds are compared with a slow model that paints pixels.
- That every file is added, becomes the last build or is named in a notice. Each kind of content is tried under each kind of name.
- Telling an export from a list, what setting, forgetting, Keep coordinates and Release do to the project, and that a refusal changes nothing.
- That the trimming switch is saved, keeps the pins and is one step of Undo. Generated packings are also trimmed, exported and painted, and their JSON is loaded as a last build.
- That undoing and redoing in a field give a text that it has held. Edits and other changes are drawn at random, in Chromium.
- That a spot's number on the sheet leads to its row's spot. Every number in the first example is pointed at and clicked, in Chromium.
- Which of several moves the search picks, and which pins an edit or a drag drops.
- All that the page draws and says, including its percentages, and that it hands the right values to the proved functions. Page tests read it back, and compare it with packings that were worked out by hand.

## Choices where the brief is silent

- Padding isn't shared. Two sprites with a padding of 2 are at least 4 pixels apart, and 2 from an edge. It counts as waste.
- A spot on an earlier sheet beats any score on a later one. A sprite that isn't kept always goes in a free rectangle's top left corner, even by hand.
- A spot's number on the sheet is its row in the table. Pointing at it lights up that spot, and clicking it does what the row's Use does, whichever boxes overlap it. Where numbers overlap, the one on top wins. Spots that have the same box share the first one's number.
- Using another spot or unpinning one drops the later pins, and dragging a sprite drops those from the first step that changes. Choosing another order or rule drops them all. After any other change, a pin is followed if its spot is still on offer, and is otherwise reported.
- A sprite that's too large, a line that can't be read and a repeated name are left out. The page and the JSON say so, but the CSV files have no place to.
- A line that's all numbers, such as `64,32,2`, is refused as ambiguous. Write `64x32 pad 2`.
- A PNG's sprite has the file's name, without its extension or any quotes, and with `_` for a tab or a line break.
- A heading that the page recognizes but can't follow, such as `name,w,h,w`, isn't an unrecognized one. It has its own message, and a row such as `sword,80x20,,1` is still read below it. Whether it should be as strict is for the owner to decide.
- Exports count sheets from 1. A rotated sprite is turned 90° clockwise, and has its width and height swapped. The CSV is for programs, so names aren't escaped against a spreadsheet's formulas, such as `=1+1`.
- Every file that's added gives the list a line that isn't blank, becomes the last build, or is named in a notice. One that's empty or blank adds nothing, and nor does one whose name ends in `.png`, in any case, that gives no PNG size, whatever it holds. The other files are still added.
- Apart from those, a dropped file is taken for an export if its name ends in `.json`, or it begins with `{"` or `{}`, spaces aside. Its frames may be in any order, and there may be none. Of several, the last that's accepted stays.
- Keep coordinates shows only while there's a last build. A release goes by name, and outlasts that switch, Clear and a reload.
- If a pinned sprite comes to be kept, its pin is reported as no longer applying. In an order by hand, a kept sprite has the place that it had in the order before, for when it's no longer kept.
- Trimming changes no step, so its switch leaves the timeline where it is. The size in the verdict leads to the finished last sheet, which is drawn whole, with what's cut off shaded. If nothing can be cut, the verdict says that the sheet stays at its size.
- The trimming switch is a setting like the sheet's size. It outlasts Clear and a change of last build, and an example turns it off. Loading a trimmed export doesn't turn it on.
- Frames that are scattered leave many more free rectangles than a packing does, and the page draws them all. With 1,000 specks kept at random on one sheet there are about 12,000, and each change takes a second or two. A file that's contrived for it can leave 250,000, which is more than the page can be expected to draw.
- A list has at most 1,000 sprites, and a side at most 16,384 pixels. The longest lists take a second or two to open, and a search through one can take a very long time, so it has a Stop button.
- A sheet's sides are from 1 to 16,384, and Padding is from 0 to 16,384. Any other entry leaves the setting as it was, and the page gives the range, unless the field was just emptied.
- The project is saved in the browser. Undo's history isn't, and it's cleared when another tab makes a change. Typing in the list is undone back to the last paste, or to when you last came to the field.
- In the list or a number field, Ctrl+Z and Ctrl+Shift+Z are the browser's own, and only give a text that the field has held. They reach back to when anything else last changed its text, such as a file, an example, the Undo button or another tab. To go further, use the Undo button.
- If the saved project can't be read, the page opens on the first example and says so, until that's dismissed or the project is changed. The damaged save stays as it is until a change, so a reload brings the notice back, even if it was dismissed. Opening another example is a change. The damaged text is then kept in the browser's storage, as `project.unread`.
- An example asks before it replaces the project, unless the list is blank and there's no last build, or the project is an example with nothing changed, not even a setting or a pin. The question goes away if the project changes meanwhile, as from another tab. After a yes, Undo brings the project back until the page is reloaded.
- Sprites' colors and pictures are made up from their names. The page reads no pixels, and exports no image.

## The code

It's all in site/src.

- **Rules,** with no vars or views: rect, sprite, free_space, atlas, scoring, ordering, plan, build, keeping, changes, project, step, spill, move_search, trimming, waste, cells, heading, sprite_list, png_size and exporting. Start with atlas.stet.
- **For proofs only:** coverage ties areas to pixels, proofs/plan relates a packing to its earlier steps, and proofs/keeping follows the last build's sheets.
- **For tests only:** drawn_lists, drawn_plans and drawn_builds generate inputs, and pixel_model is the slow model.
- **State:** workbench has the project, and playhead has the moment that's on screen. edits, rescue and adding_files change them. field_undo drops the browser's undo steps once they no longer fit a field's text.
- **Views:** app.stet lays them out, and each one's styles and tests are beside it.

The page uses Stet's look, data_table, sortable, zoomable, code_view, undo, uploads, icons, dialog, notices, toasts, tabs, menus, tooltips and shortcuts. It leaves out extra/panes, because its three columns have to rearrange into two and then one on smaller screens, where panes would scroll instead.
