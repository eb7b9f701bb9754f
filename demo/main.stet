// Explores the poultry feeds that have enough protein and stay under a price.

import mixtures
import random

data Ingredient { name: Text, price: F64, protein: F64, least: F64, most: F64 }

const ingredients: List<Ingredient> = [
  Ingredient { name: "maize", price: 0.22, protein: 0.09, least: 0.3, most: 0.7 },
  Ingredient { name: "wheat", price: 0.25, protein: 0.12, least: 0.0, most: 0.4 },
  Ingredient { name: "soy meal", price: 0.48, protein: 0.46, least: 0.1, most: 0.35 },
  Ingredient { name: "fish meal", price: 1.4, protein: 0.65, least: 0.0, most: 0.05 },
  Ingredient { name: "vitamins", price: 9.0, protein: 0.0, least: 0.002, most: 0.003 },
]

fn feeds(max_price: F64) -> mixtures.Region {
  var region = mixtures.Region.new(ingredients.size)
  region.exactly(ingredients.map(_ => 1.0), 1.0)
  region.at_most(ingredients.map(ingredient => ingredient.price), max_price)
  region.at_least(ingredients.map(ingredient => ingredient.protein), 0.2)
  for at, ingredient in ingredients { region.limit(at, ingredient.least, ingredient.most) }
  region
}

fn percent(share: F64) -> Text { "{(100.0 * share).to_fixed(2)}%".pad_start(8) }

fn explore(max_price: F64, edit rng: random.Rng) {
  Console.print("At up to {max_price} a kilogram:")
  region = feeds(max_price)
  samples = mixtures.sample(region, 2000, edit rng) catch refusal {
    Console.print("  {refusal}")
    return
  }

  match samples.shape {
    :single_point(only) => Console.print("  the only feed is {only}")
    :spread(spread) => {
      Console.print("  {spread.dimension} free directions, R-hat {spread.r_hat.to_fixed(3)}")
      Console.print("              lowest  median highest")
      for at, ingredient in ingredients {
        shares = samples.points.map(point => point[at]).sorted_by(share => share)
        summary = [0, shares.size / 2, shares.size - 1].map(rank => percent(shares[rank]))
        Console.print("  {ingredient.name.pad_end(10)}{summary.join("")}")
      }
    }
  }
}

fn main() {
  var rng = random.new(2027)
  for max_price in [0.36, 0.3] { explore(max_price, edit rng) }
}
