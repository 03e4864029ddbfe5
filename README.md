# Gearbox From the Bin

This program is for a robotics team that needs a gear reduction and has no time to order parts. You give it the gears and sprockets that you own, and say how much slower than the motor the output should turn. It lists the gearboxes of up to three stages that you can build, closest to that target first, and prints a build sheet for the one that you pick.

## Picking a gearbox
Build the program, and run it in a terminal on the example inventory. A screen of 80 columns by 24 rows is enough.

    stet build
    tmp/main examples/bin.csv

Type `60` and press Enter, to ask for an output that turns sixty times slower than the motor. Then press `p`. The program quits, and prints the top row's sheet:

    Ratio      60:1, exactly the target
    Direction  the output turns the same way as the motor
    Stage 1    20DP gears: 14T (8 mm keyed) drives 60T (1/2 hex), 30:7
               shafts 1.850 in (46.99 mm) apart
    Stage 2    20DP gears: 18T (1/2 hex) drives 72T (1/2 hex), 4:1
               shafts 2.250 in (57.15 mm) apart
    Stage 3    #35 chain: 12T (1/2 hex) drives 42T (1 1/8 round), 7:2
               shafts 3.893 in (98.88 mm) apart, with a loop of 50 links

To keep the sheet in a file, run `tmp/main examples/bin.csv > sheet.txt`.

A target can be written as `60`, `62.5` or `200:3`, or as the two speeds, `5880:98`. The list has a row for each first stage, with its best finish. Open a row to see the best finish through each second stage, and open one of those to see every third stage.

| Key | What it does |
|-|-|
| Up, Down, Page Up, Page Down, Home, End | Moves through the list |
| Enter or Right | Opens the row's next stage |
| Escape or Left | Goes back a stage |
| f | Sets what the gearbox has to fit, and how many you're building |
| t | Asks for a new target |
| p | Prints the selected arrangement and quits |
| q | Quits |

**Check the design before you drill.** Spacings are nominal, with nothing added for backlash or chain stretch, and a chain's is for the shortest loop that works. The program doesn't judge whether the teeth can take the load, and it only looks for one kind of collision, which "Tight parts" describes below.

## Your inventory
The inventory is a CSV file in UTF-8 with these five columns, in any order:

    kind,teeth,size,hole,count
    gear,12,20DP,8mm keyed,2
    gear,60,20DP,1/2 hex,1
    sprocket,16,#25,1/2 hex,2

- The **kind** is `gear` or `sprocket`.
- The **size** is a gear's diametral pitch (`20DP`) or module (`M0.8`). For a sprocket it's the chain's number (`#25`, `#35`, `#40`, `#41`, `#50`, `#60` or `#80`) or pitch (`8mm`).
- The **hole** is any name. Two holes are the same if their names are, apart from capitals, extra spaces and inch marks.
- The **count** is how many you own, and may be 0. Rows that describe the same part are added together.

Other columns are ignored, but no two may have the same name, and each row needs a cell for every column. Cells may be separated by commas, semicolons, tabs or bars (`|`), and the file's separator is the one that gives its heading those five columns. A file with no part's row is refused, though a row whose count is 0 will do.

**Spell each hole one way.** `1/2 hex`, `1/2 in hex` and `½ hex` are three holes, so their parts never share a shaft, and nothing warns you of the arrangements that you miss. `ditto` and `?` are holes too, so two parts that both say `ditto` may be put on one shaft, whatever their holes really are. The form that `f` opens shows every spelling in use, so look there for strays.

**Check the number of kinds at the top of the screen.** A stray quote (`"`) at the start of a cell joins its line to those below, as far as the next quote. The program refuses what looks like that, but it can miss one, and lose a part, which may happen if the second line is short of cells.

## What it has to fit
Once there's a target, `f` opens a form with six needs. Each starts at its first choice, which asks for nothing.

| Need | Choices | An arrangement fits if |
|-|-|-|
| Motor hole | any, or a hole | its first stage's driving part has that hole |
| Output hole | any, or a hole | its last stage's driven part has that hole |
| Turns | either, same, opposite | its output turns that way, compared with the motor |
| Tight parts | allowed, none | it has no tight part |
| Most stages | 3, 2, 1 | it has no more stages than that |
| Gearboxes | 1, 2, 3, 4 | the inventory has the parts to build that many of it |

Up and Down pick a need, and Left and Right change it. The holes are those of the parts on hand, and one that's really named `any` is shown in quotes. Enter applies all six and starts again from the first stage, even if you changed nothing, while Escape discards your changes. The needs that are set show above the list, and stay when the target changes.

Every list then has only arrangements that fit, and each row shows the best of them. Needs are about the finished gearbox, so a first stage with the wrong output hole or direction keeps its row if a later stage can put that right.

If nothing fits, the screen names each need that it would be enough to give up, or says that more than one has to go. If the inventory can't make any stage, it says that instead.

## Several gearboxes
With Gearboxes above 1, `p` prints the sheet for one gearbox, an empty line, and then what to fetch for them all. To see that with the example, enter `60`, and press `f`, Up, Right, Enter and `p`:

    Ratio      3:1, -95% from the target of 60:1
    Direction  the output turns the opposite way to the motor
    Stage 1    20DP gears: 12T (8 mm keyed) drives 36T (1/2 hex), 3:1
               shafts 1.200 in (30.48 mm) apart

    Parts for 2 gearboxes
    2 x 12T 20DP gear (8 mm keyed)
    2 x 36T 20DP gear (1/2 hex)

Each kind of part has one line, in the order that it first appears from the motor on. The parts list isn't shown on the screen.

An arrangement is only listed if you own enough for every gearbox. **So the closest ratio for two may be far worse than the closest for one,** as it is here, and the screen doesn't say which parts you're short of.

## Tight parts
A `!` after a row's stages means that one of its parts may be in a shaft's way. Where two stages share a shaft, each of the two parts on it reaches toward the other stage's far shaft. A part is tight if it comes under 0.3 in from that shaft's center, which is about what a half-inch hex shaft needs. The sheet ends with a line for each tight part, in one of these two forms:

    Tight      stage 1's 72T is 0.100 in from the center of stage 2's far shaft
    Tight      stage 2's 22T covers the center of stage 1's far shaft

Unless you ask for no tight parts, the arrangement keeps its place in the list, since a short shaft can save it. **No other collision is checked,** so lay the gearbox out before you drill, even if its row has no `!`.

The 0.3 in is the same for every shaft, since a hole's name doesn't give the shaft's size. **So a part can hit a shaft that's thicker than half-inch hex,** even with Tight parts none.

## Long targets and slow searches
If a target such as `66.6666666667` is too long for the title or for the Ratio line on screen, it shows there as `about 66.667:1`. If that line is still too long, the arrangement's ratio is only shown rounded too. What's printed is always exact.

The screen waits during a search, and so does every key, even Ctrl-C. With 150 kinds of part in four tooth sizes, a target typically takes 0.3 seconds. With 100 that all mesh and share a hole it takes 1.5 to 3, and twice as many of those would take 16 times as long. Needs usually make little difference, though with Tight parts none, 100 gears as fine as M0.3 can take 5 seconds.

The slowest case that's known for about 100 kinds takes 10 seconds. It has one each of the 20DP gears from 10T to 109T and one of 10000T, all with one hole, and the target 1000000. Larger inventories can take longer: 170 kinds that all mesh and share a hole take about 15 seconds.

## What's proved
The compiler proves these for every input. The next section has what they leave out.

**The inventory.** If a file is accepted, at least one part was read from it, each part's count is the sum of the count cells in its rows, and only empty rows are skipped. Lines that a stray quote joins count as one row, so a part can still be lost that way.

**Each arrangement.**
- It uses no more of a part than the inventory has, and has at most three stages.
- The two parts of a stage are of one kind and one tooth size, and parts that share a shaft have the same hole.
- Its ratio is exactly the product of its driven teeth over the product of its driving teeth.
- Its direction is the motor's, reversed by each pair of gears and by no chain.
- Each of its chains has a loop with an even number of links.

**The lists.**
- Entering a target starts a new list for the ratio that was read, the parts on hand and the needs that were last applied. One that's refused leaves the list alone.
- Applying the form starts a new list for its needs and the same target, with no stage open and the top row selected. Selecting, opening and going back leave the needs alone.
- Every arrangement in a list begins with the stages that are open, and fits all six needs. Gearboxes rules out just those whose parts, times that number, would be more than the inventory has.
- A next stage has a row exactly when something that could be built through it fits. Stopping at the open stages has a row exactly when they fit by themselves.
- Nothing that fits and could be built through a row's stage is better than what the row shows. Better means closer to the target, or as close with fewer stages, or failing that, with fewer teeth.
- No row is below a worse one.
- Every arrangement that fits and could be built can be reached by selecting rows and opening them.
- The selected row exists, unless the list is empty.
- Opening a stage keeps the same arrangement selected. Neither that nor finding a list's rows can panic.
- Going back returns to the list and the row that were opened.
- If the first list is empty, the inventory is blamed exactly when it can't make a stage. Otherwise a need is blamed exactly when something would fit without it.

**Tight parts.**
- Both parts on each shared shaft are checked. One is found tight exactly when the other stage's spacing, less the part's outside radius, is under 0.3 in, and to cover the center exactly when that's 0 or less. Otherwise its room is right to the nearest thousandth.
- For gears, that spacing and radius are exactly what the teeth and the size give.
- Asking for no tight parts rules out just the arrangements that have one.
- Each tight part is found once, in order from the motor.
- An arrangement's mark is `!` exactly when it has a tight part.

**The sheet and the parts list.** The proofs say which lines there are, and what each one is made from.
- A sheet is only chosen for the row that's selected at that moment, which fits the list's needs.
- It has a line for that arrangement's ratio, the right words for its direction, two lines for each stage and a line for each tight part, in order, and nothing else.
- Shortening a sheet for the screen changes only each stage's first line, and the Ratio line if it's too wide.
- If a sheet has been chosen when the program quits, all of it and its parts list are printed, in order. After an interruption, such as Ctrl-C, nothing is.
- A parts list follows the sheet exactly when Gearboxes is above 1, with an empty line and its heading.
- It has one line for each kind of part in the chosen arrangement, in the order that they first appear, and no other.
- Each count is the number of times that the arrangement uses that part, times Gearboxes, and is never more than the inventory has.

## What's only tested
`stet prove` checks the proofs, and `stet test --scripts` runs the tests. These jobs have tests and no proof.

- **Reading the inventory is tested by writing drawn inventories in many layouts and reading them back.** That covers accepting a good file, decoding its text, its separator, quotes, inch marks and headings, each row's kind, teeth, size and hole, and a mistake's line number.
- **Shaft spacing is compared with two models.** One made of tangents and arcs checks that a chain leaves a pitch between the tips of the teeth and wraps 120°, that a shorter even loop couldn't, and that it closes exactly. Another lays it roller by roller, and agrees to a thousandth of a link, or a hundredth if a sprocket has under 7 teeth. They try every pair of sprockets up to 300 teeth, and a sample of larger ones. Gear spacing is checked on drawn sizes.
- **Room beside a chain, or for a sprocket, is compared with a plain model.** A chain's spacing and a sprocket's radius are worked out in floats, and kept to twelve places of a pitch. The room is checked on drawn arrangements in mixed units, and at exactly 0.3 in and 0. The model also checks that room goes by the spacing that the sheet gives.
- **The lists are compared with a slow model that tries everything,** on up to twelve kinds of part in four tooth sizes and four holes, with and without needs. That shows that no stage has two rows, and that a need is blamed by dropping it alone and keeping the others. Another test pins which finish a row shows when several tie in every way.
- **The search's time is tested by scripts.** test/drawn_needs.py times drawn inventories and needs. slow/hard_needs.py times hard ones with 100 kinds or more, and is run by hand. No proof limits time or memory, or rules out a panic while the stages are measured and sorted, or while working out why a list is empty.
- **Text is tested by examples and drawn cases.** That covers reading the target, and writing the sheet's ratio, stage and warning lines and a part's line in the parts list: their numbers, names, wording and rounding, and the shortening of holes' names and of long targets and ratios.
- **The screen is tested by pressing keys and reading it back.** That covers the form's choices and keys, the wording when nothing fits, and drawing a row's `!`. It also checks that the needs and the number of gearboxes shown are the list's, that the highlighted row is the one whose sheet shows and that `p` prints, that the sheet shows from 80 by 18 up, and that `q` prints nothing.
