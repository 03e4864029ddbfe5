# Gearbox From the Bin

Lists the gear and chain reductions, of up to three stages, that a robotics team can build from the parts on hand.

    stet build
    tmp/main examples/bin.csv
    tmp/main examples/bin.csv > sheet.txt    # keeps the sheet that you print

Type how many times slower than the motor the output should turn, as `60`, `62.5` or `200:3`, or as the two speeds, `5880:98`. The list has a row for each first stage, with its best finish, closest to the target first. Open a row to see the best finish through each second stage, and open one of those to see every third stage.

| Key | What it does |
|-|-|
| Up, Down, Page Up, Page Down, Home, End | Moves through the list |
| Enter or Right | Opens the row's next stage |
| Escape or Left | Goes back a stage |
| t | Asks for a new target |
| p | Prints the selected arrangement and quits |
| q | Quits |

A printed arrangement looks like this:

    Ratio      60:1, exactly the target
    Direction  the output turns the same way as the motor
    Stage 1    20DP gears: 12T (8 mm keyed) drives 60T (1/2 hex), 5:1
               shafts 1.800 in (45.72 mm) apart
    Stage 2    20DP gears: 18T (1/2 hex) drives 72T (1/2 hex), 4:1
               shafts 2.250 in (57.15 mm) apart
    Stage 3    #25 chain: 16T (1/2 hex) drives 48T (1/2 hex), 3:1
               shafts 2.978 in (75.64 mm) apart, with a loop of 58 links

Spacings are nominal, with nothing added for backlash or chain stretch. A chain's is for the shortest loop that works. The program doesn't judge whether the teeth can take the load, or whether a large gear clears another stage's shaft.

## The inventory
It's a CSV file with these columns, in any order. Other columns are ignored.

    kind,teeth,size,hole,count
    gear,12,20DP,8mm keyed,2
    gear,60,20DP,1/2 hex,1
    sprocket,16,#25,1/2 hex,2

- **size** is a gear's diametral pitch (`20DP`) or module (`M0.8`). For a sprocket it's the chain's number (`#25`, `#35`, `#40`, `#41`, `#50`, `#60` or `#80`) or pitch (`8mm`).
- **hole** is any name. Two holes are the same if their names are, apart from capitals, extra spaces and inch marks.

With 150 kinds of part in four tooth sizes, a target typically takes 0.3 seconds. With 100 that all mesh and share a hole it takes 1.5 to 6, and twice as many of those would take 16 times as long. The screen waits meanwhile.

## What's proved
For the inventory as it was read:
- No arrangement uses more of a part than the team owns, or has more than three stages.
- The two parts of a stage are of one kind and one tooth size, and parts that share a shaft have the same hole.
- An arrangement's ratio is exactly the product of its driven teeth over the product of its driving teeth.
- No list has an arrangement below one that's farther from the target.
- Every arrangement in a list begins with the stages that are open.

## What's only tested
- That no arrangement is missing, that each row has its stage's best finish, and the order of ties. These are compared with a slow model that tries everything, on small inventories.
- Reading the inventory and the target.
- Direction, shaft spacing, the screen, the keys and the printed sheet.
