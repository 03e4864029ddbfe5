# Notes

## Rules that must always hold
1. No arrangement uses more of a part than we own, counting all of the gearboxes that are being built.
2. Gears that mesh have the same tooth size, and so do sprockets on one chain. A gear never drives a sprocket.
3. Parts that share a shaft have the same hole.
4. An arrangement's ratio is exactly what its teeth give, and a closer one is never listed below one that's farther from the target.
5. Every arrangement of one to three stages that we could build, and that fits the needs, can be reached, and a row never hides a better finish that fits.
6. What's printed is the arrangement that I chose, with the right direction and shaft spacing, and all of its warnings.
7. A row is marked, and its sheet names a part as tight, exactly when that part has under 0.3 in of room.
8. Whatever is listed or printed fits every need that the screen shows.
9. The parts list has exactly the parts of the printed arrangement, times the number of gearboxes that the screen shows.
10. Where the heading settles the inventory's separator, nothing below it changes that.
11. From 80 columns by 18 rows up, the selected row's sheet is on screen with at least three rows of the list, whatever the needs are.

## Other rules
- Distance from the target is the plain difference, so 59:1 and 61:1 are equally far from 60:1.
- Of two arrangements that are equally far from the target, the one with fewer stages comes first, and then the one with fewer teeth in all.
- A stage may be 1:1 or speed things up, and a target may be below 1.
- There are no idlers. Each stage has two parts of its own, and chain and shafts aren't counted as parts.
- Unless a need names one, any hole is allowed at the motor and at the output. Both are shown.
- An opened list includes stopping at the open stages, if those fit the needs by themselves. Opening keeps the same arrangement selected.
- A new target starts again from the first stage, and keeps the needs. So does Enter in the needs' form, even if nothing was changed.
- The form offers the hole of each part whose count is above 0, even if it meshes with nothing. Names are ordered a character at a time, so `10 mm` comes before `8 mm`.
- When nothing fits, the screen names each need that would let something fit if it alone were put back to its first choice, or says that more than one has to go. If the inventory can't make any stage, it says that instead, whatever the needs are. Gearboxes counts as a need, so it's named if something would fit for one gearbox.
- On 80 columns by 24 rows, every need that's set shows, and then Gearboxes if it's above 1, along with five rows of the list and the whole sheet. Only holes' names are shortened. The needs take their one or two rows from the sheet, which goes without its border if its lines wouldn't fit inside. Below two rows of needs, its title goes too if its lines need that row.
- Direction is as seen from one side of the gearbox.
- Lines of the inventory that describe the same part are added together, and a count may be 0.
- A mistake in the inventory stops the program with exit code 1 and a message of the form `line N: ...`. If the file isn't UTF-8, that's the first line that isn't, and if it lists no parts, it's the heading's. No part is skipped.
- If no separator gives the heading its five columns, or several do, it's guessed from the first 20 rows.
- A quoted cell may have several lines, but it's a mistake if it takes in what looks like another part's line, or joins two lines that each have a cell for every column. That happens between two ditto marks ("), and goes for the heading too.
- A file is refused if it ends a line with CR alone, or has a row with a cell too few, even an empty note or a line of spaces.
- Any name is a hole, so two parts whose holes are written `?` or `ditto` may share a shaft, while `1/2 hex` and `0.5 hex` may not.
- In a hole's name, a space may be left out between a number and the word or round bracket after it. Other spaces count, so `hex 8` isn't `hex8`, and `1 / 2` isn't `1/2`. Invisible characters are dropped.
- Tooth sizes in different units never go together, even 25.4DP and M1. Nor do #40 and #41. A size has at most three decimal places.
- A part has 3 to 10,000 teeth, and each side of a target in lowest terms is at most 10^12, so that ranking is exact.
- A chain's loop has an even number of links, leaves a pitch between the sprockets' teeth, and wraps at least 120° of the small one. Its spacing is where the shortest such loop is just taut, with no slack. That and the wrap take a sprocket as a circle with a pitch for each tooth.
- Room is checked for both parts on each shaft that two stages share. It's the other stage's shaft spacing, less half the part's outside diameter, both unrounded. A gear's outside diameter is (teeth + 2) / DP inches, or (teeth + 2) × module millimeters. A sprocket's is pitch × (0.6 + cot(180° / teeth)).
- A sheet ends with a line for each tight part, in order from the motor. With a room of 0 or less, it says that the part covers the far shaft's center. Otherwise the room is rounded half up, so a tight part's may read 0.000 or 0.300.
- On 80 columns by 24 rows, the sheet on screen shows all of those lines. On 18 to 21 rows the last ones may not fit, and the sheet or its border then ends with "…".
- If a stage's line doesn't fit the sheet on screen, only its holes' names are shortened, with "…". Each gets half of the spare columns, and any that the other doesn't need. The printed sheet keeps them whole.
- The Ratio line takes the sheet's margins before anything in it is rounded.
- A target only says `about` where that's shorter, so 60:1 or 200:3 stays exact even on a line that doesn't fit.
- q exits with 0 and Ctrl-C with 130, and neither prints a sheet.
- Keys, even Ctrl-C, wait for the search.
