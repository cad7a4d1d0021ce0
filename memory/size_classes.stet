// Sorts the lengths of free chunks into classes, and finds a class that has a chunk in constant
// time. It's the two-level scheme of the TLSF allocator: each power of two is a level, and each
// level is cut into 32 classes of equal width.

// Every chunk's address and length is a multiple of this.
pub const granule = 16

const class_bits = 5
const classes_per_level = 1 << class_bits
const level_count = 49  // This is enough for any Size.
pub const class_count = level_count * classes_per_level

pub type SizeClass = Int where 0 <= it < class_count

// Each length below 1 KiB has a class to itself. Above that, the lengths in a class are within
// about 3% of each other.
pub fn class_of(length: Size) -> SizeClass {
  granules = length / granule
  shift = max(u64(granules).bit_width() - class_bits - 1, 0)
  shift * classes_per_level + (granules >> shift)
}

// The arena relies on this when it takes a chunk from a higher class without checking its length.
pub proof fn higher_class_is_longer(wanted: Size, found: Size) {
  claim if class_of(found) > class_of(wanted) { found > wanted } by bits
}

// A set of classes. A bit of `levels` is set when that level's word of `classes` isn't zero.
pub type ClassSet { levels: u64 = 0, classes: [u32; level_count] = [0; level_count] }

pub fn ClassSet.new() -> ClassSet { ClassSet {} }

pub fn ClassSet.add(edit self, class: SizeClass) {
  level = class / classes_per_level
  @classes[level] |= u32(1) << (class % classes_per_level)
  @levels |= u64(1) << level
}

pub fn ClassSet.remove(edit self, class: SizeClass) {
  level = class / classes_per_level
  @classes[level] &= ~(u32(1) << (class % classes_per_level))
  if @classes[level] == 0 { @levels &= ~(u64(1) << level) }
}

// Returns the smallest member that's greater than `class`.
pub fn ClassSet.first_above(self, class: SizeClass) -> SizeClass? {
  level = class / classes_per_level
  higher_classes = @classes[level] & (~u32(1) <<% (class % classes_per_level))
  if higher_classes != 0 {
    return level * classes_per_level + higher_classes.trailing_zeros()
  }

  higher_levels = @levels & (~u64(1) <<% level)
  if higher_levels == 0 { return none }
  next_level = higher_levels.trailing_zeros()
  next_level * classes_per_level + @classes[next_level].trailing_zeros()
}
