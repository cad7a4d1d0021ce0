test class_of {
  32      => 2
  1008    => 63
  1024    => 64
  1040    => 64
  1056    => 65
  2032    => 95
  2048    => 96
  1 << 56 => 1536
}

test "a longer chunk is never in a lower class" (a: Size, b: Size) {
  expect class_of(min(a, b)) <= class_of(max(a, b))
}

test "a ClassSet agrees with a plain list" (toggled: List<SizeClass>, asked: SizeClass) {
  var set = ClassSet.new(), members = List<SizeClass>()

  // The second pass removes what the first one added.
  for class in toggled + toggled {
    if members.find(class) is some(at) {
      set.remove(class)
      members.remove(at)
    } else {
      set.add(class)
      members.push(class)
    }

    expect set.last() == members.max()
    for floor in [asked, class, 0] {
      expect set.first_above(floor) == members.filter(member => member > floor).min()
      granules = floor % (exact_classes + 2)
      exact = members.filter(member => granules <= member < exact_classes)
      expect set.first_exact_from(granules) == exact.min()
    }
  }
}
