// Biased object locks.

pub module

import ./classes

pub type Policy = classes.Policy
pub type Thresholds = classes.Thresholds
