# Reviews

## 2027-01-08, of 6c02d7f

I built the page and drove it in Chromium, with real clicks, keys, drops and downloads.

- 110 random projects with pins, odd names and sides from 8 to 16,384 were exported, reloaded, edited and packed again from that export. A checker of my own found no fault in the frames, new sheets, kept sprites, changes, trimmed sizes or waste.
- I tried about 100 odd lines and headings, files that were cut short, empty, huge or in other encodings, and the same file twice.
- I tried two tabs, full storage, Undo and Redo, an example over saved work, and a click straight after typing a setting.
- Five shapes of 1,000-sprite list each opened in about a second.

### Bugs

A slash separates lines. Padding is 0 and rotation is off.

1. **An empty PNG is left out without a word.**
   - Input: add `hero.png`, `key.png` and a `door.png` of 0 bytes together, by a drop or by the button. A failed export or a full disk leaves such a file.
   - Right: the page names door.png as not added, as it does when that file is cut to 10 bytes. Otherwise a build ships without a sprite, and nobody is told.
   - Seen: no notice at all. The list gains a blank line, and the verdict is "One sheet holds 2 sprites". The JSON's `too_large` and `skipped_lines` are empty.
2. **Quotes don't keep a name together if it has a size in it.**
   - Input: `"door 2x4" 64x128`, and `"tile 2x2" 32 16`.
   - Right: `door 2x4` is 64×128, and `tile 2x2` is 32×16. README.md says "In a line that has only spaces, quotes keep a name together".
   - Seen: both lines are skipped, with "“64x128” isn't an option" and "The padding is given twice". And `"icon 16x16" 32`, which lacks a height, isn't refused: it's exported as `icon`, 16×16, with a padding of 32.
3. **With trimming on, the waste table's Wasted column sorts out of order.**
   - Input: on 2048×2048, `sky 2048x1800` / `icon 68x272`. Turn on Trim the last sheet, and click the title Wasted.
   - Right: ascending is 12.1% and then 71.8%, since those are the figures that the column shows.
   - Seen: ascending is 71.8% and then 12.1%, and descending is the reverse.

### For the owner to decide

README.md allows each of these, but each could hurt a user.

- **Should `rotate 0` be refused?** `hero 64x96 rotate 0` permits rotation, with a padding of 0, and on 100×70 it's exported rotated. Under a heading, a 0 means that it mustn't rotate. `hero 64x96 rotate 90` gets a padding of 90. Neither gets a warning.
- **Should a thousands comma in a size be refused?** `bg 512x1,024` is packed as 512×1 with a padding of 24, and `bg 1,024x512` as a 24×512 sprite called `bg 1`. Neither gets a warning.
- **Should a heading govern a file that's added later?** With `name,h,w` in the list, a dropped file of just `b,64,96` gives a 96×64 sprite, with no warning.
- **Should a sheet be given up when that saves none?** On 256×256, make `bg 256x192` / `banner 256x64` / `tile 64x64 x12` the last build, and delete banner. All 12 tiles move although Keep coordinates is on, and there are still 2 sheets. The page counts them as moved, but doesn't say why.
- **Should unnamed sprites be matched to a last build?** Make `32x32` / `32x32` the last build, and add a comment above them. The first takes the second's name and place, and is counted as unchanged.
- **Is the search quick enough?** With no move to find, it took 4 seconds for 100 sprites and 67 for 300, on a busy machine.

## 2027-01-08, a second look, of 9a8136a

The code is the same as in the review above, so its three bugs are still open. I drove the page in Chromium 156, in the parts that it left out.

- I rewound 28 random projects through 572 steps, with pins, kept sprites and names such as `__proto__`. The free rectangles, the spots' scores and order, and the culprits matched a brute-force model of my own. Each "Ends with" and each entry in the table of orders that I chose matched the export, and the pins outlasted a reload.
- 67 drags by mouse and keys, beside kept and too-large sprites, each landed in the right place.
- I tried the shortcuts, the slider, panning, Undo during a drag, edits during a search or Play, Back after another tab's change, an input method, and fast typing in 1,000 sprites with a second tab open.
- I added a folder, and 25 oddly named PNGs with no heading and under seven. A paste of 20,000 lines took under 4 seconds. I looked at windows from 390 to 1,440 pixels wide.

### Bugs

A slash separates lines. Padding is 0 and rotation is off.

1. **Ctrl+Z in the list can garble it, and the garbled list is packed and saved.**
   - Input: with `hero 64x96` / `key 16x16` in the list, select it all and paste `door 48x80`. Add a 20×30 `gem.png` by the button. Click in the list, and press Ctrl+Z.
   - Right: the list goes back to something that it once held, or stays as it is. Without the PNG, the same key does bring back hero and key.
   - Seen: the old list is joined onto the last line, giving `door 48x80` / `gem, 20x30hero 64x96` / `key 16x16`. The export has a 64×96 sprite called `gem 20x30hero`, and no gem or hero. There's no warning, and `skipped_lines` is empty.
   - It also happens if, in place of adding the PNG, you press the Undo button or open an example. After Undo, it gives `hero 64x96` / `key 16x16hero 64x96` / `key 16x16`. The Undo button takes the damage back, if it's noticed before a reload.
2. **Clicking a spot's number on the sheet can pin another spot.**
   - Input: in the first example, rewind to step 13, flag, and click the 5 on the sheet.
   - Right: flag takes spot 5, rotated, at 168, 372, as row 5 of the table has it.
   - Seen: it's pinned to spot 6, unrotated, at 240, 316, and the table calls row 6 Taken. Spot 6's box does light up under the pointer first. Of the 111 numbers that this example draws after step 1, 5 lead to another spot.

### For the owner to decide

- **Should a paste be a step of Undo by itself?** With `old 8x8` in the list, paste `hero 64x96` / `key 16x16` over it, then select it all and press Backspace. Undo gives `old 8x8` and Redo an empty list, so neither reaches the pasted one. A test expects this, but README.md's "undone back to the last paste" reads as if the paste stays.
- **Should the page's own coordinates.csv be refused as a list?** Its row `sword,1,0,0,80,20,true,0`, a 20×80 sprite that was rotated, comes back as 80×20 and is exported as not rotated. The page says only that `rotated` is among the ignored columns.
- **Should the table of spots fit its column?** At 1,440×1,000, with scroll bars that take up room, a step with six spots scrolls sideways and clips Taken. With 92 spots, part of each Use button is hidden too.
