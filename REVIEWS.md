# Reviews

## 2027-01-07, after the ticket for several gearboxes
One bug was found, a search that takes minutes. No wrong answer or panic was found.

### Bug: an output hole with no tight parts can freeze the screen for minutes
**Input.** README.md's 100 gears, and six small ones with another hole:

    { echo kind,teeth,size,hole,count
      for n in $(seq 10 109); do echo "gear,$n,20DP,1/2 hex,2"; done
      for n in $(seq 10 15); do echo "gear,$n,20DP,8 mm keyed,2"; done
    } > slow.csv

Enter the target 60. Press `f`, set Output hole to `8 mm keyed` and Tight parts to none, and press Enter.

**The right answer** is a list within seconds. README.md says that needs usually make little difference, and gives 10 seconds as the slow case for these two needs on those 100 gears. By its own scaling, six more gears would make that 13.

**What it did.** The first list took 1.5 seconds, and applying the form took 65, on an idle machine. With either need alone, both lists took about 3 seconds together. The needs stay, so the next target waits again: Ctrl-C, pressed a second after entering the target 12, took 50 seconds to quit.

It took **187 seconds** with 140 kinds: the same 100 gears, and two each of the 32DP gears from 12T to 30T in both `1/2 hex` and `6 mm d`, for 60 with Output hole `6 mm d` and Tight parts none. Tight parts none is slow by itself if the teeth are fine: the 100 gears took 13 seconds as 64DP, and 33 as M0.3.

Each of these has about 100 gears of one size and hole. On mixed inventories of 150 kinds in four sizes, the slowest of 200 drawn targets and needs took under 4 seconds.

### For the owner to decide
README.md or NOTES.md names each of these gaps, but they could hurt a student.
1. **`ditto` is a hole.** With `gear,12,20DP,8mm,2`, `gear,60,20DP,ditto,2`, `gear,14,32DP,1/2 hex,2` and `gear,16,32DP,ditto,2`, the sheet for 35:8 puts the 60T and the 16T on one shaft. Their holes are really 8 mm and 1/2 hex. Should such names be refused?
2. **Two spellings of one hole hide arrangements, with no warning.** With 12T and 60T gears and 16T and 48T sprockets, if the 60T is `1/2 hex` and the 16T is `1/2 in hex`, the best for 15 is 5:1. `½ hex` is another hole again. Should those be one hole?
3. **Ditto marks above a short row lose a part.** With a note column, `gear,24,20DP,a,2,"` and then `gear,60,20DP,"` are accepted, without the 60T. Only the number of kinds shows it. Should cells of several lines be refused?
4. **Gearboxes can make the list far worse, and the screen doesn't say which parts are short.** For 60 with examples/bin.csv, one gearbox gets 60:1 and two get 3:1. This is the open question in NOTES.md.
5. **Ctrl-C waits for the search,** as in the bug above. Should it stop the search?

### What was tried
All of it went through the built program, on a terminal.
- 1,000 drawn inventories, targets and mixes of the six needs, against a separate model that tries every arrangement. At each level, a drawn row's rank, ratio, direction, spacing, links, warnings and parts list agreed. So did the reason for each of the 190 empty lists.
- The ticket's six cases, and 80 by 24 with two rows of needs, long holes' names and four warnings.
- Changing needs and targets with a stage open, discarding the form, other keys while it's open, `p` twice or on an empty list, extreme and malformed targets, and resizing down to 1 by 1.
- Inventories with a BOM, CR LF, tabs, semicolons, UTF-16, stray quotes, inch marks, control codes, repeated rows or headings, and extreme teeth, sizes and counts. Also one cut short, one behind a link and one replaced while in use.
