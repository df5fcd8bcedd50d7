// A simulated tagged-token processor. Build a Graph through calls, and run it to see how much of
// the calculation could happen at once.

pub module

import ./core/operations

pub type Operation = operations.Operation
