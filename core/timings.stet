// How many processors there are.

pub type Processors = Int where 1 <= it

pub data Timing { processors: Processors? }

// Whether every step can fire everything that's ready.
pub fn Timing.is_ideal(self) -> Bool { @processors is none }
