# Reviews

## 2027-01-08, of 6c02d7f

I built the page and drove it in Chromium, with real clicks, keys, drops and downloads.

- 110 random projects with pins, odd names and sides from 8 to 16,384 were exported, reloaded, edited and packed again from that export. A checker of my own found no fault in the frames, new sheets, kept sprites, changes, trimmed sizes or waste.
- I tried about 100 odd lines and headings, files that were cut short, empty, huge or in other encodings, and the same file twice.
- I tried two tabs, full storage, Undo and Redo, an example over saved work, and a click straight after typing a setting.
- Five shapes of 1,000-sprite list each opened in about a second.

### Bugs

A slash separates lines. Padding is 0 and rotation is off.

1. **An empty PNG is left out without a word.**
   - Input: add `hero.png`, `key.png` and a `door.png` of 0 bytes together, by a drop or by the button. A failed export or a full disk leaves such a file.
   - Right: the page names door.png as not added, as it does when that file is cut to 10 bytes. Otherwise a build ships without a sprite, and nobody is told.
   - Seen: no notice at all. The list gains a blank line, and the verdict is "One sheet holds 2 sprites". The JSON's `too_large` and `skipped_lines` are empty.
2. **Quotes don't keep a name together if it has a size in it.**
   - Input: `"door 2x4" 64x128`, and `"tile 2x2" 32 16`.
   - Right: `door 2x4` is 64×128, and `tile 2x2` is 32×16. README.md says "In a line that has only spaces, quotes keep a name together".
   - Seen: both lines are skipped, with "“64x128” isn't an option" and "The padding is given twice". And `"icon 16x16" 32`, which lacks a height, isn't refused: it's exported as `icon`, 16×16, with a padding of 32.
3. **With trimming on, the waste table's Wasted column sorts out of order.**
   - Input: on 2048×2048, `sky 2048x1800` / `icon 68x272`. Turn on Trim the last sheet, and click the title Wasted.
   - Right: ascending is 12.1% and then 71.8%, since those are the figures that the column shows.
   - Seen: ascending is 71.8% and then 12.1%, and descending is the reverse.

### For the owner to decide

README.md allows each of these, but each could hurt a user.

- **Should `rotate 0` be refused?** `hero 64x96 rotate 0` permits rotation, with a padding of 0, and on 100×70 it's exported rotated. Under a heading, a 0 means that it mustn't rotate. `hero 64x96 rotate 90` gets a padding of 90. Neither gets a warning.
- **Should a thousands comma in a size be refused?** `bg 512x1,024` is packed as 512×1 with a padding of 24, and `bg 1,024x512` as a 24×512 sprite called `bg 1`. Neither gets a warning.
- **Should a heading govern a file that's added later?** With `name,h,w` in the list, a dropped file of just `b,64,96` gives a 96×64 sprite, with no warning.
- **Should a sheet be given up when that saves none?** On 256×256, make `bg 256x192` / `banner 256x64` / `tile 64x64 x12` the last build, and delete banner. All 12 tiles move although Keep coordinates is on, and there are still 2 sheets. The page counts them as moved, but doesn't say why.
- **Should unnamed sprites be matched to a last build?** Make `32x32` / `32x32` the last build, and add a comment above them. The first takes the second's name and place, and is counted as unchanged.
- **Is the search quick enough?** With no move to find, it took 4 seconds for 100 sprites and 67 for 300, on a busy machine.
