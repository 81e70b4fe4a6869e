// Explains a tree of and, or and not conditions as a sentence or an outline.

pub module

import ./logic/condition
import ./logic/value

pub type Condition = condition.Condition
pub type Comparison = condition.Comparison
pub type Check = condition.Check
pub type Logic = condition.Logic
pub type Case = condition.Case
pub type Entry = condition.Entry
pub type Value = value.Value
pub type Number = value.Number
pub type Bound = value.Bound
