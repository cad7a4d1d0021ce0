// Sorts the lengths of free chunks into classes, and finds a class that has a chunk in constant
// time. It's the two-level scheme of the TLSF allocator: each power of two is a level, and each
// level is cut into 32 classes of equal width.

// Every chunk's address and length is a multiple of this.
internal const granule = 16

const class_bits = 5
const classes_per_level = 1 << class_bits
const level_count = 49  // This is enough for any Size.
internal const class_count = level_count * classes_per_level

internal type SizeClass = Int where 0 <= it < class_count

// Each length below 1 KiB has a class to itself. Above that, the lengths in a class are within
// about 3% of each other.
internal fn class_of(length: Size) -> SizeClass {
  granules = length / granule
  shift = max(u64(granules).bit_width() - class_bits - 1, 0)
  shift * classes_per_level + (granules >> shift)
}

// The arena relies on this when it takes a chunk from a higher class without checking its length.
internal proof fn higher_class_is_longer(wanted: Size, found: Size) {
  claim if class_of(found) > class_of(wanted) { found > wanted } by bits
}

// The classes below this each have a single length, which is that many granules.
internal const exact_classes = 2 * classes_per_level

internal proof fn exact_class_has_one_length(length: Size) {
  claim if class_of(length) < exact_classes { class_of(length) == length / granule } by bits
}

const word_count = (class_count + 63) / 64

// A set of classes, with the exact ones in its first word. A bit of `stocked_words` is set when
// that word isn't zero. Nothing looks for the first word there, so its bit isn't kept.
internal type ClassSet { stocked_words: u64 = 0, words: [u64; word_count] = [0; word_count] }
  claim every word in 1..64 {
    has_bit(@stocked_words, word) == (word < word_count and @words[word] != 0)
  }

internal spec fn ClassSet.has(self, class: SizeClass) -> Bool {
  opaque
  has_bit(@words[class / 64], class % 64)
}

internal fn ClassSet.new() -> ClassSet {
  claim every class: SizeClass { not result.has(class) }

  ClassSet {}
}

internal inline fn ClassSet.add(edit self, class: SizeClass) {
  claim every other: SizeClass { @has(other) == (other == class or (old self).has(other)) }

  @words[class / 64] |= u64(1) << (class % 64)
  if class >= 64 { @stocked_words |= u64(1) << (class / 64) }
}

internal inline fn ClassSet.remove(edit self, class: SizeClass) {
  claim every other: SizeClass { @has(other) == (other != class and (old self).has(other)) }

  @words[class / 64] &= ~(u64(1) << (class % 64))
  if class >= 64 {
    @stocked_words &= ~(u64(@words[class / 64] == 0) << (class / 64))
  }
}

// Returns the smallest member that's an exact class, and has at least this many granules.
internal inline fn ClassSet.first_exact_from(self, granules: Size) -> SizeClass? {
  claim if result is some(found) { @has(found) and granules <= found < exact_classes }

  if granules >= exact_classes { return none }
  long_enough = @words[0] & (u64.max_value() <<% granules)
  if long_enough == 0 { none } else { long_enough.trailing_zeros() }
}

// Returns the smallest member that's greater than `class`.
internal inline fn ClassSet.first_above(self, class: SizeClass) -> SizeClass? {
  claim if result is some(found) { @has(found) and found > class }
  claim every other: SizeClass {
    if @has(other) and other > class { result is not none }
  }

  higher_classes = @words[class / 64] & (~u64(1) <<% (class % 64))
  if higher_classes != 0 { return class / 64 * 64 + higher_classes.trailing_zeros() }

  higher_words = @stocked_words & (~u64(1) <<% (class / 64))
  if higher_words == 0 { return none }
  word = higher_words.trailing_zeros()
  word * 64 + @words[word].trailing_zeros()
}

// Returns the greatest member.
internal fn ClassSet.last(self) -> SizeClass? {
  claim if result is some(found) { @has(found) }
  claim every other: SizeClass {
    if @has(other) { result is some(found) and other <= found }
  }

  word = max(@stocked_words.bit_width() - 1, 0)
  if @words[word] == 0 { none } else { word * 64 + @words[word].bit_width() - 1 }
}
