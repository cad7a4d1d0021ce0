// The lettered blocks of the worked examples. One of 32 bytes takes 64.
import snapheap { Block, Heap }

pub fn contents(letter: u8, size: Size = 32) -> List<u8> { List.filled(size, letter) }

pub fn add(edit heap: Heap, letter: u8, size: Size = 32) -> Block {
  heap.allocate(contents(letter, size))
}
