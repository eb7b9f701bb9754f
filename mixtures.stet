// Draws points evenly from a region that's given by linear equalities and inequalities.

pub module

import ./region as regions

pub type Region = regions.Region
pub type Condition = regions.Condition
pub type InvalidCondition = regions.InvalidCondition
