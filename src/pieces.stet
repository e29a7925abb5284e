// Passes a long file to a reader, a piece at a time.
import io

// `consume` returns how much of the start of its text it has used, and gets the rest again with the
// next piece. Returns what's left at the end of the file.
pub fn read<E>(path: Path, consume: fn([u8]) -> Size fails E) -> List<u8> {
  var input = io.reader(path)
  loop {
    // Asking for twice as much keeps a very long line from being searched again for each piece.
    wanted = 2 * input.buffered().size + 1
    has_ended = input.fill(wanted) < wanted
    input.skip(consume(input.buffered()))
    if has_ended { return copy input.buffered() }
  }
}
