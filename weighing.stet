// Decides whether a region has no weighable blend, one or several, and draws them evenly.

import random
import ./divisibility { rules_out }
import ./grid { Grid }
import ./limits { held_within, own_limits }
import ./mixtures { Options }
import ./quota { Quota }
import ./refusal { Refusal }
import ./region { Region }
import ./rooms { rooms_on_steps }
import ./rounding
import ./search { Search }
import ./slices
import ./step { Room }
import ./unstepped { Unstepped }

// Up to this many combinations of multiples are always searched in full.
const max_combinations = 1_000_000

// Each choice of stepped amounts costs a small survey, if there are other ingredients.
const max_slices = 10_000

// With several, the blends that were drawn are in the order that the walks take turns.
pub type Weighable = one(List<F64>) | several(List<List<F64>>)

pub spec fn Weighable.fits(self, ingredient_count: Int, quota: Quota) -> Bool {
  match self {
    :one(only) => only.size == ingredient_count
    :several(blends) => quota.allows(blends.size)
      and every blend in blends { blend.size == ingredient_count }
  }
}

// Returns the only weighable blend, or else a quota of even draws. The region has been surveyed.
pub fn weigh(region: Region, quota: Quota, options: Options, edit rng: random.Rng) -> Weighable
    fails Refusal {
  claim terminates
  claim if succeeds { result.fits(region.ingredient_count, quota) }

  limits = own_limits(region)
  match find(region, quota, options, edit rng) {
    :one(only) => :one(held_within(limits, only))
    :several(blends) => :several(blends.map(blend => held_within(limits, blend)))
  }
}

fn find(region: Region, quota: Quota, options: Options, edit rng: random.Rng) -> Weighable
    fails Refusal {
  claim if succeeds { result.fits(region.ingredient_count, quota) }

  rooms = rooms_on_steps(region, options.tolerance)
  spans = rooms.map(room => room.touching)
  if region.conditions.any(condition => rules_out(condition, region, spans)) {
    fail :none_weighable
  }

  if draw_from_list(region, rooms, quota, options.tolerance, edit rng) is some(found) {
    return found
  }

  grid = Grid.of(region, spans, options.tolerance) else fail :none_weighable
  frame = grid.frame()
  if frame.dimension() == 0 {
    return :one(grid.blend_at(frame.origin) else fail :unsettled)
  }

  :several(rounding.draw(grid, frame, own_limits(region), quota, options, edit rng))
}

// Returns none if there are too many choices to list, or they leave too many directions free.
fn draw_from_list(
  region: Region,
  rooms: [Room],
  quota: Quota,
  tolerance: F64,
  edit rng: random.Rng,
) -> Weighable? fails Refusal {
  proved require rooms.size == region.ingredient_count

  claim if succeeds and result is some(found) { found.fits(region.ingredient_count, quota) }

  search = Search.new(region, rooms)
  total = try search.count(max_combinations)
  if total == 0 { fail :none_weighable }

  if region.steps.all(step => step is not none) {
    if total == 1 { return :one(search.choices_at([0])[0]) }
    quota.check(total)
    return :several(search.choices_at(draw_places(total, quota, edit rng)))
  }

  if total > max_slices {
    // If each choice is known to leave just one blend, only those that are drawn need a survey.
    if search.filler_count > 1 or not is_settled(region, rooms, tolerance) { return none }
    quota.check(total)
    drawn = search.choices_at(draw_places(total, quota, edit rng))
    return :several(try Unstepped.new(region).complete_all(drawn, tolerance))
  }

  choices = search.choices_at(List<Size>.filled_by(total, place => place))
  largest = try slices.largest(region, choices, tolerance)
  if largest is [only] and only.frame.dimension() == 0 { return :one(only.frame.origin.amounts) }
  if largest is [first, ..] and first.frame.dimension() == 0 { quota.check(largest.size) }
  :several(slices.draw(largest, own_limits(region), quota, edit rng))
}

// Says whether the stepped amounts settle the whole blend.
fn is_settled(region: Region, rooms: [Room], tolerance: F64) -> Bool fails Refusal {
  proved require rooms.size == region.ingredient_count

  spans = rooms.map(room => room.touching)
  grid = Grid.of(region, spans, tolerance) else return false
  grid.is_settled()
}

// Draws places in a list of `total` blends. Any that are needed to make up for repeats are taken
// straight from those that haven't come, so asking for the whole list is quick and never gives up.
fn draw_places(total: Size, quota: Quota, edit rng: random.Rng) -> List<Size> {
  proved require total > 0

  var places = List<Size>()
  for _ in 0..quota.turns { places.push(rng.below(total)) }
  if quota.different == 0 { return places }

  seen = Set.of(places)
  if seen.size >= quota.different { return places }
  unseen = List<Size>.filled_by(total, place => place).filter(place => not seen.has(place))
  places + rng.sample(unseen, quota.different - seen.size)
}
