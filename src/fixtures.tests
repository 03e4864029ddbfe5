// Helpers that several modules' tests share.
import random
import ./arrangement { Arrangement, Direction, Stage }
import ./inventory { Inventory }
import ./inventory_file
import ./needs { Needs }
import ./parts { Hole, Part, Teeth, ToothSize }
import ./ratio { Ratio }

pub const heading = "kind,teeth,size,hole,count\n"

pub fn inventory_of(lines: [Str]) -> Inventory { inventory_file.parse(heading + lines.join("\n")) }

// More of its lines have a comma than a semicolon.
pub const file_with_notes = """
  kind;teeth;size;hole;count;note
  gear;12;20DP;8mm;2;"steel, worn
  bin 4, left"
  gear;60;20DP;8mm;2;"brass, new
  bin 5, top"
  """

pub fn gear(teeth: Teeth, hole: Str = "hex") -> Part {
  Part { teeth, tooth_size: :diametral_pitch(20), hole: Hole(hole) }
}

pub fn sprocket(teeth: Teeth, hole: Str = "hex") -> Part {
  Part { teeth, tooth_size: :numbered_chain(:number_25), hole: Hole(hole) }
}

pub fn stage_of(driver: Part, driven: Part) -> Stage {
  Stage.between(Frozen.of(driver), Frozen.of(driven)) else panic("those parts don't mesh")
}

pub fn inventory_with(pile: [Part]) -> Inventory {
  var counts = Map<Part, Size>()
  for part in pile { counts.get_or_insert(part, 0) += 1 }
  Inventory { counts }
}

// Builds from an inventory that has just these parts, which come as a driver and then its driven.
pub fn arrangement_of(used: [Part]) -> Arrangement {
  var built = Arrangement.bare_motor(Frozen.of(inventory_with(used)))
  for pair in used.chunks(2) {
    built = built.followed_by(stage_of(pair[0], pair[1])) else panic("that can't be built")
  }

  built
}

// Has each part of a row such as "12→64 20DP, 22→48 #25", and a hole for each shaft.
pub fn bin_for(row: Str, copies: Int = 1) -> Inventory {
  holes = ["a", "b", "c", "d"]
  var file: Text = heading
  for index, stage in row.split(',').list() {
    spaced = stage.replace("→", " ")
    [driver, driven, size] = spaced.words().list() else panic("that isn't a stage's name")
    kind = if size.starts_with("#") { "sprocket" } else { "gear" }
    file.add("{kind},{driver},{size},{holes[index]},{copies}\n")
    file.add("{kind},{driven},{size},{holes[index + 1]},{copies}\n")
  }

  inventory_file.parse(file)
}

// Exactly 60:1 takes all six parts.
pub fn small_inventory() -> Inventory {
  inventory_of([
    "gear,12,20DP,8mm,1",
    "gear,60,20DP,hex,1",
    "gear,18,20DP,hex,1",
    "gear,72,20DP,hex,1",
    "sprocket,16,#25,hex,1",
    "sprocket,48,#25,hex,1",
  ])
}

pub const example_file: [u8] = embed "../examples/bin.csv"

pub fn example_inventory() -> Inventory { inventory_file.parse(example_file) }

// What's printed for the example's top row, for 60. README.md shows it.
pub const example_sheet = """
  Ratio      60:1, exactly the target
  Direction  the output turns the same way as the motor
  Stage 1    20DP gears: 14T (8 mm keyed) drives 60T (1/2 hex), 30:7
             shafts 1.850 in (46.99 mm) apart
  Stage 2    20DP gears: 18T (1/2 hex) drives 72T (1/2 hex), 4:1
             shafts 2.250 in (57.15 mm) apart
  Stage 3    #35 chain: 12T (1/2 hex) drives 42T (1 1/8 round), 7:2
             shafts 3.893 in (98.88 mm) apart, with a loop of 50 links
  """

// Exactly 15:1 takes all four parts.
pub const metric_lines: [Str] = [
  "gear,20,M0.8,6 mm d,1",
  "gear,100,M0.8,8 mm,1",
  "sprocket,10,8mm,8 mm,1",
  "sprocket,30,8mm,10 mm,1",
]

// There are enough of these for four of any gearbox.
pub fn plentiful_inventory() -> Inventory {
  inventory_of([
    "gear,12,20DP,8 mm keyed,24",
    "gear,12,20DP,1/2 hex,24",
    "gear,60,20DP,1/2 hex,24",
    "sprocket,16,#25,1/2 hex,24",
    "sprocket,48,#25,1/2 hex,24",
  ])
}

// Several of these have the same pitch or the same number, and yet no two go together.
pub const tooth_sizes: [ToothSize] = [
  :diametral_pitch(20),
  :diametral_pitch(25.4),
  :metric_module(1),
  :metric_module(20),
  :numbered_chain(:number_40),
  :numbered_chain(:number_41),
  :metric_chain(12.7),
  :metric_chain(20),
]

// The parts that a team has, with one entry for each copy, and the ratio that it wants.
pub data Workshop { pile: List<Part>, target: Ratio }

// Up to twelve kinds of part, in up to four tooth sizes and four holes. This takes a seed because
// generated values lean toward being alike, and so would seldom mix that many.
pub fn Workshop.drawn(seed: u64) -> Workshop {
  var rng = random.new(seed), sizes = copy tooth_sizes
  rng.shuffle(edit sizes)
  (size_count, hole_count) = (1 + rng.below(4), 1 + rng.below(4))

  // In half of the workshops, many arrangements tie in distance, stages and teeth all at once.
  has_many_ties = rng.below(2) == 0
  var pile = List<Part>()
  for _ in 0..4 + size_count + hole_count {
    part = Part {
      teeth: if has_many_ties { 10 * (1 + rng.below(4)) } else { 8 + rng.below(90) },
      tooth_size: sizes[rng.below(size_count)],
      hole: Hole("hole {rng.below(hole_count)}"),
    }

    pile.grow_by([1, 1, 1, 2, 2, 3, 6][rng.below(7)], part)
  }

  largest_term = if has_many_ties { 12 } else { 400 }
  Workshop { pile, target: Ratio { motor: 1 + rng.below(largest_term), output: 1 + rng.below(12) } }
}

// Gearboxes stays at 1, and each of the other needs is set about half of the time.
pub fn Workshop.drawn_needs(self, edit rng: random.Rng) -> Needs {
  var drawn = Needs { allows_tight_parts: rng.below(2) == 0 }
  if rng.below(2) == 0 { drawn.motor_hole = rng.choice(@pile)?.hole }
  if rng.below(2) == 0 { drawn.output_hole = rng.choice(@pile)?.hole }
  if rng.below(2) == 0 { drawn.turns = Direction.all[rng.below(2)] }
  if rng.below(2) == 0 { drawn.most_stages = 1 + rng.below(2) }
  drawn
}

// What's printed for 15 from the plentiful inventory, with the keyed hole at the motor.
pub const sheet_for_15 = """
  Ratio      15:1, exactly the target
  Direction  the output turns the opposite way to the motor
  Stage 1    20DP gears: 12T (8 mm keyed) drives 60T (1/2 hex), 5:1
             shafts 1.800 in (45.72 mm) apart
  Stage 2    #25 chain: 16T (1/2 hex) drives 48T (1/2 hex), 3:1
             shafts 2.973 in (75.51 mm) apart, with a loop of 58 links
  """

pub const parts_for_15 = """
  Parts for 2 gearboxes
  2 x 12T 20DP gear (8 mm keyed)
  2 x 60T 20DP gear (1/2 hex)
  2 x 16T #25 sprocket (1/2 hex)
  2 x 48T #25 sprocket (1/2 hex)
  """
