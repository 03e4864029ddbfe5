# Notes

## Rules that must always hold
1. No arrangement uses more of a part than we own, counting all of the gearboxes that are being built.
2. Gears that mesh have the same tooth size, and so do sprockets on one chain. A gear never drives a sprocket.
3. Parts that share a shaft have the same hole.
4. An arrangement's ratio is exactly what its teeth give, and a closer one is never listed below one that's farther from the target.
5. Every arrangement of one to three stages that we could build, and that fits the needs, can be reached, and a row never hides a better finish that fits.
6. What's printed is the arrangement that I chose, with the right direction and shaft spacing, and all of its warnings.
7. A row is marked, and its sheet names a part as tight, exactly when that part has under 0.3 in of room.
8. Whatever is listed or printed fits every need that the screen shows.
9. The parts list has exactly the parts of the printed arrangement, times the number of gearboxes that the screen shows.
10. Where the heading settles the inventory's separator, nothing below it changes that. Only if no separator gives the heading its five columns, or several do, is it guessed from the first 20 rows.
11. From 80 columns by 18 rows up, the selected row's sheet is on screen with at least three rows of the list, whatever the needs are.
    - On 80 by 24, the whole sheet shows with all of its warnings, along with five rows of the list and every need that's set, with Gearboxes last.
    - On 18 to 21 rows, the sheet's last lines may not fit, and the sheet or its border then ends with "…". On fewer, the list takes the sheet's place, and `p` still prints it.
    - The needs take their one or two rows from the sheet, which goes without its border if its lines wouldn't fit inside. Below two rows of needs, its title goes too if its lines need that row.

## Other rules
### Arrangements
- Distance from the target is the plain difference, so 59:1 and 61:1 are equally far from 60:1.
- A stage may be 1:1 or speed things up, and a target may be below 1.
- There are no idlers. Each stage has two parts of its own, and chain and shafts aren't counted as parts.
- Direction is as seen from one side of the gearbox.
- Tooth sizes in different units never go together, even 25.4DP and M1. Nor do #40 and #41. A size has at most three decimal places.
- A part has 3 to 10,000 teeth, and each side of a target in lowest terms is at most 10^12, so that ranking is exact.
- A chain's loop has an even number of links, leaves a pitch between the sprockets' teeth, and wraps at least 120° of the small one. Its spacing is where the shortest such loop is just taut, with no slack. That and the wrap take a sprocket as a circle with a pitch for each tooth.
- Room is worked out from unrounded lengths. A gear's outside diameter is (teeth + 2) / DP inches, or (teeth + 2) × module millimeters. A sprocket's is pitch × (0.6 + cot(180° / teeth)). The sheet rounds the room half up, so a tight part's may read 0.000 or 0.300.

### The inventory
- A mistake in the inventory stops the program with exit code 1 and a message of the form `line N: ...`. If the file isn't UTF-8, that's the first line that isn't, and if it lists no parts, it's the heading's.
- A quoted cell may have several lines, but it's a mistake if it takes in what looks like another part's line, or joins two lines that each have a cell for every column. That happens between two ditto marks ("), and goes for the heading too.
- A file is refused if it ends a line with CR alone. A missing note or a line of spaces counts as a row with too few cells, while an empty line is skipped.
- In a hole's name, a space may be left out between a number and the word or round bracket after it. Other spaces count, so `hex 8` isn't `hex8`, and `1 / 2` isn't `1/2`. Invisible characters are dropped.

### The screen
- The form offers the hole of each part whose count is above 0, even if it meshes with nothing. Names are ordered a character at a time, so `10 mm` comes before `8 mm`.
- If a stage's line or the needs don't fit on screen, only the holes' names are shortened, with "…". Each gets half of the spare columns, and any that the other doesn't need. The printed sheet keeps them whole.
- The Ratio line takes the sheet's margins before anything in it is rounded. A target only says `about` where that's shorter, so 60:1 or 200:3 stays exact even on a line that doesn't fit.
- `q` exits with 0, and Ctrl-C with 130.
