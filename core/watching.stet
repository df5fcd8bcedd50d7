// A run is watched if its caller can look at each step, as with a Machine and not with `run`.
//
// That's decided once, by `Policy.is_watched`, and never changes. Batches find it in their layout,
// and all else follows from it. A watched run fires a step's instructions in the order that it
// would one at a time, and keeps its waiting tokens quick to list.

// How much a step does. A full one also does what only a watcher needs: it lists what it fired,
// keeps the frames' indexes up to date, and notices when the window has become slow to list.
//
// This is an argument, and isn't read from the run, so that it's a constant wherever a step is
// inlined. Just looking for an index would add up to 7% to the instructions that `run` takes.
pub type Detail = brief | full

// Any run can take a full step, and only one that isn't watched can take a brief one.
pub spec fn Detail.suits(self, is_watched: Bool) -> Bool { self == :full or not is_watched }
