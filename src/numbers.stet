// Ranges of numbers that the options share with other modules.

pub type Percent = Int where 1 <= it <= 100
pub type AtLeastOne = Int where 1 <= it
