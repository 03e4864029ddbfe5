# Reviews

The bugs in both of these reviews have since been fixed.

## 2027-01-07, after the ticket for several gearboxes
One bug was found, a search that takes minutes. No wrong answer or panic was found.

### Bug: an output hole with no tight parts can freeze the screen for minutes
**Input.** README.md's 100 gears, and six small ones with another hole:

    { echo kind,teeth,size,hole,count
      for n in $(seq 10 109); do echo "gear,$n,20DP,1/2 hex,2"; done
      for n in $(seq 10 15); do echo "gear,$n,20DP,8 mm keyed,2"; done
    } > slow.csv

Enter the target 60. Press `f`, set Output hole to `8 mm keyed` and Tight parts to none, and press Enter.

**The right answer** is a list within seconds. README.md says that needs usually make little difference, and gives 10 seconds as the slow case for these two needs on those 100 gears. By its own scaling, six more gears would make that 13.

**What it did.** The first list took 1.5 seconds, and applying the form took 65, on an idle machine. With either need alone, both lists took about 3 seconds together. The needs stay, so the next target waits again: Ctrl-C, pressed a second after entering the target 12, took 50 seconds to quit.

It took **187 seconds** with 140 kinds: the same 100 gears, and two each of the 32DP gears from 12T to 30T in both `1/2 hex` and `6 mm d`, for 60 with Output hole `6 mm d` and Tight parts none. Tight parts none is slow by itself if the teeth are fine: the 100 gears took 13 seconds as 64DP, and 33 as M0.3.

Each of these has about 100 gears of one size and hole. On mixed inventories of 150 kinds in four sizes, the slowest of 200 drawn targets and needs took under 4 seconds.

### For the owner to decide
README.md or NOTES.md names each of these gaps, but they could hurt a student.
1. **`ditto` is a hole.** With `gear,12,20DP,8mm,2`, `gear,60,20DP,ditto,2`, `gear,14,32DP,1/2 hex,2` and `gear,16,32DP,ditto,2`, the sheet for 35:8 puts the 60T and the 16T on one shaft. Their holes are really 8 mm and 1/2 hex. Should such names be refused?
2. **Two spellings of one hole hide arrangements, with no warning.** With 12T and 60T gears and 16T and 48T sprockets, if the 60T is `1/2 hex` and the 16T is `1/2 in hex`, the best for 15 is 5:1. `½ hex` is another hole again. Should those be one hole?
3. **Ditto marks above a short row lose a part.** With a note column, `gear,24,20DP,a,2,"` and then `gear,60,20DP,"` are accepted, without the 60T. Only the number of kinds shows it. Should cells of several lines be refused?
4. **Gearboxes can make the list far worse, and the screen doesn't say which parts are short.** For 60 with examples/bin.csv, one gearbox gets 60:1 and two get 3:1. This is the open question in NOTES.md.
5. **Ctrl-C waits for the search,** as in the bug above. Should it stop the search?

### What was tried
All of it went through the built program, on a terminal.
- 1,000 drawn inventories, targets and mixes of the six needs, against a separate model that tries every arrangement. At each level, a drawn row's rank, ratio, direction, spacing, links, warnings and parts list agreed. So did the reason for each of the 190 empty lists.
- The ticket's six cases, and 80 by 24 with two rows of needs, long holes' names and four warnings.
- Changing needs and targets with a stage open, discarding the form, other keys while it's open, `p` twice or on an empty list, extreme and malformed targets, and resizing down to 1 by 1.
- Inventories with a BOM, CR LF, tabs, semicolons, UTF-16, stray quotes, inch marks, control codes, repeated rows or headings, and extreme teeth, sizes and counts. Also one cut short, one behind a link and one replaced while in use.

## 2027-01-08, a second look at the same program
This looked where the review above didn't. It found a second search that takes minutes, a good file that's refused, and two small faults on the screen. No wrong sheet, lost part or panic was found.

### Bug: one gear that meshes with nothing can freeze the screen for two minutes
Unlike the bug above, this happens with Tight parts allowed.

**Input.** 100 sprockets, and one gear:

    { echo kind,teeth,size,hole,count
      for n in $(seq 10 109); do echo "sprocket,$n,#25,1/2 hex,1"; done
      echo "gear,12,20DP,1/2 hex,1"
    } > lone.csv

Enter the target 5880:97. Press `f`, set both holes to `1/2 hex` and Turns to opposite, and press Enter.

**The right answer** is "Nothing fits", within seconds. README.md gives 1.5 to 3 seconds for 100 parts like these, and says that needs usually make little difference. The gear can't be in any arrangement.

**What it did.** It took **129 seconds** from start to finish, with nothing else running. For the target 60 with only Turns opposite, it took 28 seconds on one run and about 45 on another. That took under 3 seconds without the gear, and 4 with two of it. With two of every part and Gearboxes 2, it took 54.

It takes a large inventory: with 50 sprockets, the case for 60 took 1.4 seconds.

### Bug: a good file is refused if its notes have two lines and punctuation
**Input.** A spreadsheet that separates cells with semicolons would save this:

    kind;teeth;size;hole;count;note
    gear;12;20DP;8mm;2;"steel, worn
    bin 4, left"
    gear;60;20DP;8mm;2;"brass, new
    bin 5, top"

**The right answer** is two kinds of part, and 5:1 for the target 5. README.md says that other columns are ignored, and NOTES.md allows a quoted cell of several lines unless it looks like a part's line. The file is accepted if the notes lose their commas, or their line breaks.

**What it did.** It exited with 1 and `line 1: the columns have to include kind, teeth, size, hole and count`, though they do, so a student can't tell what to mend. It's the same with the commas and semicolons swapped. Files of 2 to 10 parts with such a note on every row were refused, but those of 19 and 30 were read.

### Small bugs on the screen
Both use examples/bin.csv.
1. **A need can hide the whole sheet.** On 80 by 18, enter 60 and set any Motor hole. The sheet disappears, as it does on 19 rows if the needs take two. NOTES.md says that on 18 to 21 rows only its last lines may be lost, and that it then ends with "…".
2. **A target from a calculator cuts the sheet.** On 80 by 24, enter `66.6666666667`. The first line ends `from the target of 666666666667:10000000…`, and the title cuts the target too. NOTES.md says that the whole sheet shows at that size.

### For the owner to decide
1. **Tight parts none can print a gear that hits a thick shaft.** The bin has one each of the 20DP gears 12T `8mm keyed`, 60T `1/2 hex`, 18T `1/2 hex` and 60T `1 1/8 round`. For 50:3 with Tight parts none, it prints 12→60, 18→60 with no warning. The first 60T is 0.400 in from the center of the output shaft, whose radius is 0.5625 in. That follows the rule of 0.3 in, but examples/bin.csv has a hole of that size too. Should the room depend on the shaft?

### What was tried
All of it went through the built program, on a terminal.
- 300 drawn inventories of about 100 gears or sprockets and a few strays, with Tight parts allowed and the other needs drawn. Five took over 25 seconds, and each of those had about 100 sprockets, a lone gear and Turns opposite. Targets far out of reach and many ties were quick.
- 17,000 drawn files, with four separators, inch marks, blank rows, and notes and headings that have separators or line breaks. Some good ones were refused, as above. Each one that was accepted had the right number of kinds.
- 400 drawn runs of keys, clicks, scrolling and pastes, each sent all at once and then a key at a time. Both ways printed the same sheet, and had the same exit code.
- Ctrl-Z and `fg` with the sheet going to a file, SIGTERM during a search, a full disk, pipes in and out, and no terminal.
- The arrow keys after an empty list, screens of 60 to 79 columns and 18 to 22 rows, and very wide rows, which kept their `!`.
- Odd spellings of sizes, counts and holes, and files with a million blank rows, 100,000 repeated ones, or 20,000 parts whose count is 0.
