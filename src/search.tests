import codec
import random
import sha256
import ./clearance { tight_parts }
import ./fixtures { Workshop, arrangement_of, gear, inventory_of, inventory_with, sprocket }
import ./parts { Part, Teeth }

fn teeth_of(way: Arrangement) -> Text {
  way.stages.map(stage => "{stage.driver.teeth}>{stage.driven.teeth}").join(" ")
}

fn first_stages(lines: [Str], target: Str, needs: Needs = Needs {}) -> List<Text> {
  catalog = Catalog.new(inventory_of(lines)).with_needs(needs)
  catalog.ways_to_finish(catalog.bare_motor, ratio.parse(target)).map(way => teeth_of(way))
}

test "each first stage is listed once, with its best finish" {
  expect first_stages(["gear,10,20DP,hex,2", "gear,40,20DP,hex,2"], "15")
    == ["10>40 10>40", "10>10", "40>40", "40>10 10>40"]
}

test "a tie goes to fewer stages, and then to fewer teeth" {
  lines: List<Str> = [
    "gear,80,20DP,hex,1", "gear,40,20DP,hex,1", "gear,20,20DP,hex,2", "gear,10,20DP,hex,2",
  ]
  expect first_stages(lines, "4")[..3] == ["10>40", "20>80", "10>20 10>20"]
}

test "there's nothing to list if no two parts go together" {
  empty = Catalog.new(inventory_with([]))
  expect empty.ways_to_finish(empty.bare_motor, ratio.parse("60")).is_empty()
  expect first_stages(["gear,12,20DP,hex,1", "gear,60,32DP,hex,1", "gear,60,20DP,hex,0"], "60")
    .is_empty()
}

test "several gearboxes need enough parts for them all" {
  (owned, best) = each((2, "10>10"), (3, "10>40"), (5, "10>40"), (6, "10>40 10>40"))
  large = "gear,40,20DP,hex,{owned}"
  expect first_stages(["gear,10,20DP,hex,6", large], "16", Needs { gearboxes: 3 })[0] == best
}

test "a gear that meshes with nothing can't reverse a hundred sprockets" {
  opposite = Needs { turns: :opposite }
  (target, needs) = each(
    ("5880:97", Needs { ..opposite, motor_hole: Hole("hex"), output_hole: Hole("hex") }),
    ("60", opposite),
    ("60", Needs { ..opposite, gearboxes: 2 }),
  )
  var pile = List.filled(needs.gearboxes, gear(12))
  for teeth in 10..110 { pile.grow_by(needs.gearboxes, sprocket(teeth)) }

  catalog = Catalog.new(inventory_with(pile)).with_needs(needs)
  named: List<Need> = if needs.gearboxes == 1 { [:turns] } else { [:turns, :gearboxes] }
  expect catalog.ways_to_finish(catalog.bare_motor, ratio.parse(target)).is_empty()
  expect catalog.obstacle(ratio.parse(target)) == :needs(named)
}

test "the largest parts and the most extreme targets are handled exactly" {
  lines: List<Str> = ["gear,3,20DP,hex,6", "gear,9999,20DP,hex,6", "gear,10000,20DP,hex,6"]
  expect first_stages(lines, "1000000000000")[0] == "3>10000 3>10000 3>10000"
  expect first_stages(lines, "1:1000000000000")[0] == "10000>3 10000>3 10000>3"
  expect first_stages(lines, "1000000000000:999999999999")[0] == "3>3"
}

test "the coarsest teeth are measured for room too" {
  (kind, size) =
    each(("gear", "M9223372036854775"), ("gear", "0.001DP"), ("sprocket", "9223372036854775mm"))
  line = "{kind},10000,{size},hex,6"
  expect first_stages([line], "2", Needs { allows_tight_parts: false }) == ["10000>10000"]
}

// The model allows any of the finishes that tie in every way, but a faster search mustn't change
// which one a student gets. A change to the drawing of workshops needs a new digest.
test "rows and finishes that tie come out as they always have" {
  var listed = ""
  for seed in 0..300 {
    workshop = Workshop.drawn(u64(seed))
    var rng = random.new(~u64(seed))
    needs = Needs { ..workshop.drawn_needs(edit rng), most_stages: 3 }
    catalog = Catalog.new(inventory_with(workshop.pile)).with_needs(needs)
    for way in catalog.ways_to_finish(catalog.bare_motor, workshop.target) {
      for part in parts_of(way.stages) { listed.add("{part.teeth} {part.tooth_size} {part.hole},") }
      listed.push('\n')
    }
  }

  expect codec.hex(sha256.sha256(listed))[..16] == "6b46fbff032d3185"
}

// A slow model, written from the spec. It lists every arrangement as its parts, from the motor on.

fn model_arrangements(pile: [Part]) -> List<List<Part>> {
  var complete = List<List<Part>>(), partial: List<List<Part>> = [[]]
  for length in 1..=6 {
    var longer = List<List<Part>>()
    for used in partial {
      for part in Set.of(pile) {
        if model_fits(pile, used, part) { longer.push(used + [part]) }
      }
    }

    if length % 2 == 0 { complete.extend(longer) }
    partial = longer
  }

  complete
}

fn model_fits(pile: [Part], used: [Part], part: Part) -> Bool {
  if used.count(other => other == part) == pile.count(other => other == part) { return false }
  previous = used.last() else return true
  if used.size % 2 == 1 {
    previous.tooth_size == part.tooth_size
  } else {
    previous.hole == part.hole
  }
}

fn model_has_enough(pile: [Part], used: [Part], gearboxes: Int) -> Bool {
  used.all(
    part => gearboxes * used.count(other => other == part) <= pile.count(other => other == part)
  )
}

fn model_meets(pile: [Part], used: [Part], needs: Needs) -> Bool {
  gear_pairs = used.count(part => part.tooth_size.kind() is :gear) / 2
  if needs.motor_hole is some(hole) and used[0].hole != hole { return false }
  if needs.output_hole is some(hole) and used[used.size - 1].hole != hole { return false }
  if needs.turns is some(way) and (way is :same) != (gear_pairs % 2 == 0) { return false }
  if used.size > 2 * needs.most_stages { return false }
  if not model_has_enough(pile, used, needs.gearboxes) { return false }
  needs.allows_tight_parts or tight_parts(arrangement_of(used)).is_empty()
}

// The distance from the target, as a numerator and a denominator.
fn model_distance(used: [Part], target: Ratio) -> (Int, Int) {
  var drivers = 1, driven = 1
  for at, part in used {
    if at % 2 == 0 { drivers *= part.teeth } else { driven *= part.teeth }
  }

  ((driven * target.output - target.motor * drivers).abs(), drivers * target.output)
}

fn model_is_better(a: [Part], b: [Part], target: Ratio) -> Bool {
  (a_over, a_under) = model_distance(a, target)
  (b_over, b_under) = model_distance(b, target)
  (a_over * b_under, a.size, a.sum(part => Int(part.teeth)))
    < (b_over * a_under, b.size, b.sum(part => Int(part.teeth)))
}

fn parts_of(stages: [Stage]) -> List<Part> {
  var used = List<Part>()
  for stage in stages { used.extend([stage.driver.value, stage.driven.value]) }
  used
}

// Opens every row below `opened`. `finishes` is the model's arrangements that begin with it.
fn check_against_model(
  catalog: Catalog,
  opened: Arrangement,
  finishes: [List<Part>],
  target: Ratio,
) {
  ways = catalog.ways_to_finish(opened, target)
  rows = ways.map(way => parts_of(way.stages))
  for at in 1..rows.size { expect not model_is_better(rows[at], rows[at - 1], target) }

  shown_parts = 2 * opened.stages.size + 2
  var groups = finishes.group_by(used => copy used.first_items(shown_parts))
  for at, row in rows {
    group =
      groups.swap_remove(row.first_items(shown_parts)) else panic("a row is impossible or repeated")
    expect group.has(row) and not group.any(other => model_is_better(other, row, target))
    if ways[at].stages.get(opened.stages.size) is some(next) {
      check_against_model(
        catalog,
        opened.followed_by(next) else panic("a row can be opened"),
        group,
        target,
      )
    }
  }

  expect groups.is_empty()
}

// These are few, and have factors in common, so that ties and shortages come up often.
table FewTeeth | count: Teeth {
  a            | 10
  b            | 12
  c            | 20
  d            | 24
  e            | 30
  f            | 37
  g            | 60
}

type FewCopies = Int where 1 <= it <= 3
type SmallTerm = Int where 1 <= it <= 70
data Bin { teeth: FewTeeth, is_gear: Bool, is_hex: Bool, copies: FewCopies }

test "every list agrees with trying every arrangement" (
  bins: [Bin; 5],
  motor: SmallTerm,
  output: SmallTerm,
) {
  var pile = List<Part>()
  for bin in bins {
    hole = if bin.is_hex { "hex" } else { "round" }
    part = if bin.is_gear { gear(bin.teeth.count, hole) } else { sprocket(bin.teeth.count, hole) }
    pile.grow_by(bin.copies, part)
  }

  check_every_list(pile, Ratio { motor, output })
}

test "the lists agree when the nearest stages' parts are mostly in use" {
  pile = [gear(11), gear(14), gear(19), gear(24), gear(37), gear(50), gear(72), gear(84, "round")]
  check_every_list(pile, ratio.parse(each("1:1000", "1", "7.3", "60", "1000")))
}

test "the lists agree when there are many tooth sizes and holes" (seed: u64) {
  workshop = Workshop.drawn(seed)
  check_every_list(workshop.pile, workshop.target)
}

test "the lists agree whatever the needs are" (seed: u64) {
  workshop = Workshop.drawn(seed)
  var rng = random.new(~seed)
  check_every_list(workshop.pile, workshop.target, workshop.drawn_needs(edit rng))
}

test "the lists agree for several gearboxes" (seed: u64) {
  workshop = Workshop.drawn(seed)
  var rng = random.new(~seed), pile = List<Part>()
  for part in workshop.pile { pile.grow_by(1 + rng.below(3), part) }

  others = each(Needs {}, workshop.drawn_needs(edit rng))
  check_every_list(pile, workshop.target, Needs { ..others, gearboxes: 2 + rng.below(3) })
}

test "the lists agree for every mix of needs, when many finishes are tight" {
  pile = [
    gear(10, "keyed"),
    gear(14),
    gear(24),
    gear(72),
    gear(50, "round"),
    sprocket(12),
    sprocket(30),
    sprocket(60, "round"),
  ]
  holes: [Hole?] = [none, Hole("hex"), Hole("round")]
  directions: [Direction?] = [none, :same, :opposite]
  needs = Needs {
    motor_hole: each(holes),
    output_hole: each(holes),
    turns: each(directions),
    allows_tight_parts: each(true, false),
    most_stages: each(1..=3),
  }

  check_every_list(pile, ratio.parse(each("1:1000", "7.3", "1000")), needs)
}

fn check_every_list(pile: [Part], target: Ratio, needs: Needs = Needs {}) {
  catalog = Catalog.new(inventory_with(pile)).with_needs(needs)
  buildable = model_arrangements(pile)
  fitting = buildable.filter(used => model_meets(pile, used, needs))
  check_against_model(catalog, catalog.bare_motor, fitting, target)
  if not fitting.is_empty() { return }

  named =
    Need.all.filter(need => buildable.any(used => model_meets(pile, used, needs.without(need))))
  expect catalog.obstacle(target) == if buildable.is_empty() { :no_stage } else { :needs(named) }
}
