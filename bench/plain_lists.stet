// Shows what Stet's runtime keeps of freed memory, in a program that doesn't use the package. Its
// arguments are a case's name, and the seconds to wait before the second reading.
import /test/checks { mebibyte, real_memory }

fn list_of(size: Size) -> List<u8> {
  var list = List<u8>()
  list.reserve_exact(size)
  list.grow_to(size, 1)
  list
}

// A short list that stays lies after each long one that goes.
fn free_between_others() -> List<List<u8>> {
  var lists = List.filled_by(2000, at => list_of(if at % 2 == 0 { mebibyte } else { 3000 }))
  for at in 0..lists.size by 2 { lists[at] = [] }
  lists
}

// Every list is replaced, but the runtime puts each new one in whichever gap suits it best.
fn shrink_newest_first(size: Size) -> List<List<u8>> {
  var lists = List.filled_by(1000, _ => list_of(1_000_000))
  for at in reverse 0..lists.size { lists[at] = list_of(size) }
  lists
}

fn shrink_by_steps() -> List<List<u8>> {
  var list = list_of(17 * mebibyte)
  while list.size > mebibyte { list = list_of(list.size * 8 / 9) }
  [list]
}

// Nothing stays, and the runtime is told to clear out what it has kept.
fn free_short_lists() -> List<List<u8>> {
  _ = List.filled_by(2_000_000, _ => list_of(64))
  var prompt = List<u8>()
  prompt.reserve_exact(256 * mebibyte)
  []
}

fn report(moment: Str) {
  bytes = real_memory() else panic("this needs /proc")
  Console.print("{moment}: {bytes / mebibyte} MiB")
}

fn main() {
  [name, seconds] = Env.args() else panic("give a case and a wait")
  lists = match name {
    "between" => free_between_others()
    "scattered" => shrink_newest_first(4000)
    "halved" => shrink_newest_first(520_000)
    "steps" => shrink_by_steps()
    "short" => free_short_lists()
    else => panic("the cases are between, scattered, halved, steps and short")
  }

  report("at once")
  wait = Duration.from_seconds(seconds.to_int() else panic("the wait is a number"))
  start = Clock.monotonic()
  while Clock.monotonic() - start < wait {}
  report("after {wait}")
  Console.print("the lists hold {lists.sum(list => list.size) / mebibyte} MiB")
}
