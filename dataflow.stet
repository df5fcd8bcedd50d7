// A simulated tagged-token processor. Build a Graph through calls, and run it to see how much of
// the calculation could happen at once.

pub module

import ./core/graphs
import ./core/operations

// Building a graph.
pub type Graph = graphs.Graph
pub type Operand = graphs.Operand
pub type Output = graphs.Output
pub type BuildError = graphs.BuildError

// Reading a graph back.
pub type Instruction = graphs.Instruction
pub type Action = graphs.Action
pub type Operation = operations.Operation
pub type Start = graphs.Start
pub type Wire = graphs.Wire
