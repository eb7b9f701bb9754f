// Draws weighable blends where there are too many to list. The walks roam a slightly wider region,
// and each point that rounds to a weighable blend is kept. They pass freely through the gaps
// between those blends, so none is out of reach.

import random
import ./agreement { Turns }
import ./cell { Cell }
import ./chart { is_vector_of }
import ./frame { Frame }
import ./grid { Grid }
import ./limits { held_within }
import ./mixtures { Options }
import ./quota { Quota }
import ./refusal { Refusal }
import ./step { Span }
import ./walk { Walk, sweeps_to_forget }
import ./warm_up { warm_up }

// The trial run gives up once it's `trial_grace` blends behind a pace of one in
// `max_tries_per_blend`.
const max_tries_per_blend = 20_000
const trial_grace = 10
const trial_blends = 100

// Returns even draws, which the walks take turns to give. The frame is the grid's.
// Blends only count as different if they still are once they're held within the limits.
pub fn draw(
  grid: Grid,
  take frame: Frame,
  limits: [(Size, Span)],
  quota: Quota,
  options: Options,
  edit rng: random.Rng,
) -> List<List<F64>> fails Refusal {
  proved require is_vector_of(frame.origin, grid.tableau)
  proved require every limit in limits { limit.0 < grid.tableau.ingredient_count }

  claim if succeeds {
    quota.allows(result.size)
      and every blend in result { blend.size == grid.tableau.ingredient_count }
  }

  var scouts = warm_up(edit frame, options.walks, edit rng)
  cell = Cell.new(grid, frame.origin, wall_shares(frame, edit scouts[0], edit rng))

  var wider = cell.widen(frame)
  var walks = warm_up(edit wider, options.walks, edit rng)
  ground = Ground { frame: wider, cell, grid }

  // A try that fails has still moved the walk on, so the rarer the blends, the closer the tries.
  success = trial(ground, edit walks, edit rng)
  forgetting = sweeps_to_forget(frame.dimension())
  sweeps = (2.0 * success * F64(forgetting)).ceil().to_int_clamped(1, forgetting)

  // A walk lingers a little in a narrow part, and makes up for it by coming less often. Skipping
  // its repeats would short the blends there by about 1%. Taking every other blend prevents that.
  stride = if quota.different > 1 { 2 * options.effort } else { options.effort }

  quota.fill(
    turn => {
      var blend = List<F64>()
      for taken in 0..stride {
        invariant taken == 0 or blend.size == grid.tableau.ingredient_count

        // After the trial, it would take a chance of about 1 in 10^40 to use these up.
        var tries: Size = trial_blends * max_tries_per_blend
        blend = ground.next_blend(edit walks, turn, sweeps, edit tries, edit rng)
      }

      blend
    },
    blend => held_within(limits, blend),
  )
}

// Estimates how much of the region lies between its center and each wall.
fn wall_shares(frame: Frame, edit walk: Walk, edit rng: random.Rng) -> List<F64> {
  proved require walk.fits(frame)

  claim result.size == frame.origin.slacks.size

  var counts = List.filled(frame.origin.slacks.size, 1.0)
  for _ in 0..100 + 10 * frame.dimension() {
    for _ in 0..sweeps_to_forget(frame.dimension()) {
      walk.sweep(frame, edit rng)
      slacks = frame.point(walk.coordinates).slacks
      left = List.filled_by(slacks.size, wall => slacks[wall] / frame.origin.slacks[wall])
      if left.find_min_by(share => share) is some(wall) { counts[wall] += 1.0 }
    }
  }

  total = counts.sum()
  counts.map(count => count / total)
}

// Returns the share of tries that succeed. This also lets each walk forget its first blend, which
// is likelier to be one that has no others near it.
fn trial(ground: Ground, edit walks: [Walk], edit rng: random.Rng) -> F64 fails Refusal {
  proved require walks.size > 0, every walk in walks { walk.fits(ground.frame) }

  claim every walk in walks { walk.fits(ground.frame) }

  blends = max(trial_blends, 5 * walks.size)
  var tries: Size = trial_grace * max_tries_per_blend, used = 0.0
  for turn in 0..blends {
    tries = min(tries + max_tries_per_blend, trial_blends * max_tries_per_blend)
    before = tries
    _ = ground.next_blend(edit walks, turn, 1, edit tries, edit rng)
    used += F64(before - tries)
  }

  F64(blends) / used
}

// `frame` is of the widened region.
type Ground { frame: Frame, cell: Cell, grid: Grid }
  claim @cell.fits(@frame.origin) and is_vector_of(@frame.origin, @grid.tableau)

fn Ground.next_blend(
  self,
  edit walks: [Walk],
  turn: Turns,
  sweeps: Int,
  edit tries: Size,
  edit rng: random.Rng,
) -> List<F64> fails Refusal {
  proved require walks.size > 0, every walk in walks { walk.fits(@frame) }

  claim every walk in walks { walk.fits(@frame) }
  claim if succeeds { result.size == @grid.tableau.ingredient_count }

  edit walk = walks[turn % walks.size]
  while tries > 0 {
    tries -= 1
    walk.advance(@frame, sweeps, edit rng)
    rounded = @cell.round(@frame.point(walk.coordinates)) else continue
    if @grid.blend_at(rounded) is some(blend) { return blend }
  }

  fail :unsettled
}
