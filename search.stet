// Lists the choices of stepped amounts, by trying one ingredient after another at each multiple
// that could still meet the conditions. If every ingredient has a step, the choices are just the
// weighable blends. With one filler, they're just those that leave it some amount. With more, each
// condition is weighed alone, so some choices may leave no blend.

import ./refusal { Refusal }
import ./region { Region }
import ./slack { sides_of }
import ./step { Room, Span, Step }
import ./touching { far_share, rounding_in, size_with }
import ./wide { Wide }

// A sum, and the total size of its terms, which says how much of it may be rounding.
data Total { sum: Wide = wide.zero, size: F64 = 0.0 }

// An ingredient's part in the slack of one side of a condition. `later` is the most that the limit
// and the later ingredients could add to that slack, and `earlier` is what the earlier ones do add.
data Term { side: Size, weight: F64, later: Total, earlier: Total = Total {} }

// `untried` holds the multiples that are still to be tried with the earlier ingredients' amounts.
data Level {
  ingredient: Size,
  step: Step,
  span: Span,
  terms: List<Term> = [],
  untried: Span? = none,
}

// A filler has no step, and more than one possible amount. `filler_terms` is empty unless there's
// just one.
pub type Search {
  pub readonly ingredient_count: Size,
  pub readonly filler_count: Size,
  side_count: Size,
  levels: List<Level>,
  filler_terms: List<Term>,
}
  claim every level in @levels { level.fits(@ingredient_count, @side_count) }
  claim every term in @filler_terms { term.side < @side_count }

spec fn Level.fits(self, ingredient_count: Int, side_count: Int) -> Bool {
  @ingredient < ingredient_count and every term in @terms { term.side < side_count }
}

// `rooms` has each ingredient's least and greatest amount, which are multiples if it has a step.
pub fn Search.new(region: Region, rooms: [Room]) -> Search fails Refusal {
  proved require rooms.size == region.ingredient_count

  claim if succeeds { result.ingredient_count == region.ingredient_count }

  var levels = List<Level>(), fixed = List<Size>(), fillers = List<Size>()
  for ingredient, room in rooms {
    if region.steps[ingredient] is some(step) {
      levels.push(Level { ingredient, step, span: room.exact })
    } else if room.exact.low < room.exact.high {
      fillers.push(ingredient)
    } else {
      fixed.push(ingredient)
    }
  }

  // With those that have one multiple out of the way, each level at least doubles the combinations.
  // The rest then take under two tries for each combination.
  levels.sort_by(level => (level.span.high - level.span.low) / level.step.size)

  (sides, unstepped) = (sides_of(region), fixed + fillers)
  var filler_terms = List<Term>()
  for side, slack in sides {
    weights = slack.weights(region.ingredient_count)
    var later = Total {}.plus(1.0, slack.constant)
    for at in unstepped {
      (weight, room) = (weights[at], rooms[at])
      if fillers is [only] and only == at and weight != 0.0 {
        filler_terms.push(Term { side, weight, later })
      }

      amount = most_helpful(weight, room.exact)
      later = later.plus(weight, amount)

      // The amount may go a little past its exact room, and still touch. That isn't slack for the
      // others to use up, so it's counted as rounding, by adding the size that would have as much.
      later.size += size_with(weight * (most_helpful(weight, room.touching) - amount))
    }

    for edit level in reverse levels {
      weight = weights[level.ingredient]
      if weight != 0.0 { level.terms.push(Term { side, weight, later }) }
      later = later.plus(weight, most_helpful(weight, level.span))
    }

    if not later.size.is_finite() { fail :beyond_precision }
  }

  Search {
    ingredient_count: region.ingredient_count,
    filler_count: fillers.size,
    side_count: sides.size,
    levels,
    filler_terms,
  }
}

// Returns the amount in the span that adds the most to a slack.
fn most_helpful(weight: F64, span: Span) -> F64 {
  if weight * span.low > weight * span.high { span.low } else { span.high }
}

// The product is exact, since its rounding could be worth several steps of another ingredient.
inline fn Total.plus(self, weight: F64, amount: F64) -> Total {
  term = Wide { high: weight }.times(Wide { high: amount })
  Total { sum: @sum.plus(term), size: @size + term.high.abs() }
}

// Returns how many choices there are, or none if it gave up. It never gives up on as few as
// `combinations` combinations of the multiples in the rooms, and often gets through far more.
pub fn Search.count(self, combinations: u32) -> Size? {
  @run(2 * Int(combinations) + @levels.size + 1, (_, _) => {})
}

// Returns the choices that have these places in the list. Amounts that have no step are left at 0.
pub fn Search.choices_at(self, places: [Size]) -> List<List<F64>> {
  claim result.size == places.size
  claim every choice in result { choice.size == @ingredient_count }

  var choices = List.filled(places.size, List.filled(@ingredient_count, 0.0))
  var waiting = List.filled_by(places.size, at => at).sorted_by(at => -places[at])
  _ = @run(Size.largest(), (place, amounts) => {
    while waiting.last() is some(at) and places[at] == place {
      choices[at] = amounts
      _ = waiting.pop()
    }
  })

  choices
}

// Visits each choice and its place in the list. Returns their number, unless the tries run out.
fn Search.run(self, max_tries: Size, visit: fn(Size, [F64])) -> Size? {
  var levels = copy @levels, totals = List.filled(@side_count, Total {})
  var amounts = List.filled(@ingredient_count, 0.0), depth = 0, count = 0
  for tries in 0..max_tries {
    invariant count <= tries

    if depth < levels.size {
      levels[depth].enter(totals)
      depth += 1
    } else if @leaves_an_amount(totals) {
      visit(count, amounts)
      count += 1
    }

    while depth > 0 and not levels[depth - 1].try_next(edit amounts, edit totals) { depth -= 1 }
    if depth == 0 { return count }
  }

  none
}

// Says whether some one amount of the filler meets or touches all of its conditions.
fn Search.leaves_an_amount(self, totals: [Total]) -> Bool {
  proved require totals.size == @side_count

  var low = -F64.infinity(), high = F64.infinity()
  for term in @filler_terms {
    (slack, rounding) = term.slack_after(totals[term.side])
    touching = term.using_up(slack + rounding)
    if term.weight < 0.0 { high = min(high, touching) } else { low = max(low, touching) }
  }

  low <= high
}

// Returns the most slack that there could be without this term, and the rounding in that.
inline fn Term.slack_after(self, earlier: Total) -> (F64, F64) {
  slack = @later.sum.plus(earlier.sum).high
  (slack, rounding_in(@later.size + earlier.size + slack.abs()))
}

// Returns the amount at which the term takes up just this much slack. That's the greatest that the
// side allows if the weight is negative, and otherwise the least.
inline fn Term.using_up(self, slack: F64) -> F64 { -slack / @weight }

// Finds the multiples that the earlier ingredients leave room for.
fn Level.enter(edit self, totals: [Total]) {
  proved require every term in @terms { term.side < totals.size }

  claim @ingredient == old @ingredient and every term in @terms { term.side < totals.size }

  var room = Room { exact: @span, touching: @span }
  for edit term in @terms {
    term.earlier = totals[term.side]
    (slack, rounding) = term.slack_after(term.earlier)
    touching = term.using_up(slack + rounding)

    // If rounding hides a long move, as with a stray weight, the multiples along it really differ.
    is_far = rounding / term.weight.abs() > far_share * (@span.high - @span.low)
    exact = if is_far { touching } else { term.using_up(slack) }
    if term.weight < 0.0 {
      room.exact.high = min(room.exact.high, exact)
      room.touching.high = min(room.touching.high, touching)
    } else {
      room.exact.low = max(room.exact.low, exact)
      room.touching.low = max(room.touching.low, touching)
    }
  }

  @untried = @step.multiples_in(room)
}

// Moves on to the next multiple. If there's none, it takes its terms out of the totals.
fn Level.try_next(edit self, edit amounts: [F64], edit totals: [Total]) -> Bool {
  proved require @fits(amounts.size, totals.size)

  claim @fits(amounts.size, totals.size)

  untried = @untried else {
    for term in @terms { totals[term.side] = term.earlier }
    return false
  }

  Span { low, high } = untried
  amounts[@ingredient] = low
  for term in @terms { totals[term.side] = term.earlier.plus(term.weight, low) }
  @untried = if low < high { Span { low: @step.round_up(low.nextafter(high)), high } } else { none }
  true
}
