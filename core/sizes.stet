// How many bytes the parts of batches are counted as, against their allowance.
//
// An item in a list counts as its own size. A record that owns lists is rounded well up, to cover
// the allocator's overhead for each of them and the spare room in whatever holds the record.
// batchers.tests compares these counts with the memory that's really held.

pub const value = 8   // An F64.
pub const number = 4  // A Slot or a BatchId.

pub const batch = 448  // A Batch, its Link and its entry in the catalog's Map, which are about 320.
pub const member = 32  // A Member is 12, its Calculation 16, and its number in the Map's key 4.
pub const output = 8   // An output's entry is 24, and takes the place of a Calculation.
pub const merge = 128  // An entry in the Map of merges, which is two lists.

pub const route = 256    // A Route, which is 80 and owns three lists.
pub const condition = 8  // A Slot and a Bool, with padding.
pub const change = 104   // Three Blocks and a word's number, with padding.

pub const pattern = 256      // A Pattern and its entry in the store's Map, which own three lists.
pub const pattern_word = 32  // A Word is 16, and is in both the Pattern and the Map's key.
