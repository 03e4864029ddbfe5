// Works out why a list has no rows.
part of search

pub type Obstacle =
  | no_stage
  // Each of these would let something fit, if it alone were put back to its first choice.
  | needs(List<Need>)

// Says that nothing that could be built from one gearbox's share of the inventory fits.
pub spec fn nothing_fits(inventory: Frozen<Inventory>, needs: Needs) -> Bool {
  opaque
  share = inventory.share(needs.gearboxes)
  every way: Arrangement {
    not (identical(way.share.value, share) and fits(way.stages, needs))
  }
}

pub spec fn Catalog.is_explained_by(self, obstacle: Obstacle) -> Bool {
  match obstacle {
    :no_stage => nothing_fits(@inventory, Needs {})
    :needs(named) => not nothing_fits(@inventory, Needs {}) and every need: Need {
      named.has(need) != nothing_fits(@inventory, @needs.without(need))
    }
  }
}

pub fn Catalog.obstacle(self, target: Ratio) -> Obstacle {
  proved require nothing_fits(@inventory, @needs)

  claim @is_explained_by(result)

  if not @with_needs(Needs {}).has_any_fit(target) { return :no_stage }
  var named = List<Need>()
  for need in Need.all {
    if @needs.has(need) and @with_needs(@needs.without(need)).has_any_fit(target) {
      named.push(need)
    }
  }

  :needs(named)
}

// The target only steers the search, which stops at the first row.
fn Catalog.has_any_fit(self, target: Ratio) -> Bool {
  claim result != nothing_fits(@inventory, @needs)

  var blocked_runs: BlockedRuns = Map()
  proof every_next_stage_is_listed(self, @bare_motor)
  for at, stage in @stages {
    invariant every way: Arrangement {
      if is_fitting_finish(way, @bare_motor, @needs) { not @stages[..at].has(way.stages[0]) }
    }

    if @best_through(@bare_motor, stage, target, edit blocked_runs) is not none { return true }
  }

  false
}
