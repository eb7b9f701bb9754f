// Decides whether a region has no weighable blend, one or several, and draws them evenly.
//
// A choice is an amount for each ingredient that has a step. The first row that fits a region says
// how it's drawn, and `method_for` follows the rows in order.
//
//   the choices           the ingredients with no step          method
//   too many to list      any                                   rounding
//   listed                none                                  choices
//   up to `max_slices`    have too many directions for slices   rounding
//   up to `max_slices`    any others                            slices
//   more                  are settled, with one filler at most  completed_choices
//   more                  any others                            rounding

import random
import ./divisibility { rules_out }
import ./grid { Grid }
import ./limits { held_within, own_limits }
import ./mixtures { Options }
import ./quota { Quota }
import ./refusal { Refusal }
import ./region { Region }
import ./rooms { rooms_on_steps }
import ./rounding
import ./search { Search }
import ./slices { Slice }
import ./step { Span }
import ./unstepped { Unstepped }

// Up to this many combinations of multiples are always searched in full.
const max_combinations = 1_000_000

// Each slice costs a small survey, so no more than this many are all surveyed. A longer list is
// still used if each choice is known to leave one blend, since only those that are drawn need one.
const max_slices = 10_000

// With several, the blends that were drawn are in the order that the walks take turns.
pub type Weighable = one(List<F64>) | several(List<List<F64>>)

pub spec fn Weighable.fits(self, ingredient_count: Int, quota: Quota) -> Bool {
  match self {
    :one(only) => only.size == ingredient_count
    :several(blends) => quota.allows(blends.size)
      and every blend in blends { blend.size == ingredient_count }
  }
}

// The search has found that there are `total` choices.
type Listing { search: Search, total: Size }
  claim @total > 0

type Method =
  // This is the only weighable blend, so there's nothing to draw.
  | only(List<F64>)
  // Each choice is a whole blend.
  | choices(Listing)
  // Each is as likely as its length, area or volume, or they're all single blends.
  | slices(List<Slice>)
  // Each choice settles one blend, which is worked out if it's drawn. The grid is to fall back on.
  | completed_choices(Listing, Grid)
  // The walks roam the region, and their points are rounded onto the grid.
  | rounding(Grid)

spec fn Method.fits(self, count: Int) -> Bool {
  match self {
    :only(blend) => blend.size == count
    :choices(listing) => listing.search.ingredient_count == count
    :slices(largest) => every slice in largest { slice.frame.origin.amounts.size == count }
    :completed_choices(listing, grid) =>
      listing.search.ingredient_count == count and grid.tableau.ingredient_count == count
    :rounding(grid) => grid.tableau.ingredient_count == count
  }
}

// Returns the only weighable blend, or else a quota of even draws. The region has been surveyed.
pub fn weigh(region: Region, quota: Quota, options: Options, edit rng: random.Rng) -> Weighable
    fails Refusal {
  claim terminates
  claim if succeeds { result.fits(region.ingredient_count, quota) }

  method = method_for(region, options.tolerance)
  if method.blend_count() is some(total) { quota.check(total) }

  limits = own_limits(region)
  found: Weighable = match method {
    :only(blend) => :one(blend)
    :choices(listing) => :several(listing.draw(quota, edit rng))
    :slices(largest) => :several(slices.draw(largest, limits, quota, edit rng))
    :completed_choices(listing, grid) => {
      // The search and a survey size rounding differently, so a choice that only just touches may
      // turn out to leave no blend. The list then isn't just the blends, and can't be used.
      drawn = listing.draw(quota, edit rng)
      match Unstepped.new(region).complete_all(drawn, options.tolerance) {
        some(blends) => :several(blends)
        none => by_rounding(grid, limits, quota, options, edit rng)
      }
    }
    :rounding(grid) => by_rounding(grid, limits, quota, options, edit rng)
  }

  match take found {
    :one(only) => :one(held_within(limits, only))
    :several(blends) => :several(blends.map(blend => held_within(limits, blend)))
  }
}

// Chooses how to draw, or finds that nothing is weighable. This takes no random numbers.
fn method_for(region: Region, tolerance: F64) -> Method fails Refusal {
  claim if succeeds { result.fits(region.ingredient_count) }

  rooms = rooms_on_steps(region, tolerance)
  spans = rooms.map(room => room.touching)
  if region.conditions.any(condition => rules_out(condition, region, spans)) {
    fail :none_weighable
  }

  search = Search.new(region, rooms)
  total = search.count(max_combinations) else return :rounding(grid_for(region, spans, tolerance))
  if total == 0 { fail :none_weighable }

  listing = Listing { search, total }
  if region.steps.all(step => step is not none) {
    return if total == 1 { :only(listing.all()[0]) } else { :choices(listing) }
  }

  if total <= max_slices {
    largest = slices.largest(region, listing.all(), tolerance)
      else return :rounding(grid_for(region, spans, tolerance))
    if largest is [only] and only.is_point() { return :only(only.frame.origin.amounts) }
    return :slices(largest)
  }

  // With several fillers, the search lists choices that may leave no blend.
  grid = grid_for(region, spans, tolerance)
  is_each_a_blend = listing.search.filler_count <= 1 and grid.is_settled()
  if is_each_a_blend { :completed_choices(listing, grid) } else { :rounding(grid) }
}

fn grid_for(region: Region, spans: [Span], tolerance: F64) -> Grid fails Refusal {
  proved require spans.size == region.ingredient_count

  claim if succeeds { result.tableau.ingredient_count == region.ingredient_count }

  Grid.of(region, spans, tolerance) else fail :none_weighable
}

// Returns how many blends there are to draw from, if that's known. The caller counts an only blend
// itself, since one that misses the tolerance is refused for that first.
fn Method.blend_count(self) -> Size? {
  match self {
    :choices(listing) | :completed_choices(listing, _) => listing.total
    :slices(largest) => if largest is [first, ..] and first.is_point() {
      largest.size
    } else {
      none
    }
    :only(_) | :rounding(_) => none
  }
}

// The spans may leave just one point, and then there's nowhere to walk.
fn by_rounding(
  grid: Grid,
  limits: [(Size, Span)],
  quota: Quota,
  options: Options,
  edit rng: random.Rng,
) -> Weighable fails Refusal {
  proved require every limit in limits { limit.0 < grid.tableau.ingredient_count }

  claim if succeeds { result.fits(grid.tableau.ingredient_count, quota) }

  frame = grid.frame()
  if frame.dimension() == 0 {
    return :one(grid.blend_at(frame.origin) else fail :unsettled)
  }

  :several(rounding.draw(grid, frame, limits, quota, options, edit rng))
}

fn Listing.all(self) -> List<List<F64>> {
  claim result.size == @total and every choice in result { choice.size == @search.ingredient_count }

  @search.choices_at(List<Size>.filled_by(@total, place => place))
}

// The list has as many different choices as the quota asks for.
fn Listing.draw(self, quota: Quota, edit rng: random.Rng) -> List<List<F64>> {
  claim quota.allows(result.size)
  claim every choice in result { choice.size == @search.ingredient_count }

  @search.choices_at(draw_places(@total, quota, edit rng))
}

// Draws places in a list of `total` blends. Any that are needed to make up for repeats are taken
// straight from those that haven't come, so asking for the whole list is quick and never gives up.
fn draw_places(total: Size, quota: Quota, edit rng: random.Rng) -> List<Size> {
  proved require total > 0

  var places = List<Size>()
  for _ in 0..quota.turns { places.push(rng.below(total)) }
  if quota.different == 0 { return places }

  seen = Set.of(places)
  if seen.size >= quota.different { return places }
  unseen = List<Size>.filled_by(total, place => place).filter(place => not seen.has(place))
  places + rng.sample(unseen, quota.different - seen.size)
}
