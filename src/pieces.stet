// Passes a long file to a reader, a piece at a time.
import io

const piece_size = 1 << 16
const cache_line_size = 64

// `consume` returns how much of the start of its text it has used, and gets the rest again with the
// next piece. Returns what's left at the end of the file.
pub fn read<E>(path: Path, consume: fn([u8]) -> Size fails E) -> List<u8> {
  file = io.open(path)
  stat = file.stat()
  var input = if stat.kind is :file and stat.size > piece_size {
    used = read_directly(file, stat.size, consume)
    file.into_reader(used, stat.size - used)
  } else {
    file.into_reader()
  }

  loop {
    // Asking for twice as much keeps a very long line from being searched again for each piece.
    wanted = 2 * input.buffered().size + 1
    has_ended = input.fill(wanted) < wanted
    input.skip(consume(input.buffered()))
    if has_ended { return copy input.buffered() }
  }
}

// Reads with one small buffer for as long as that gets anywhere, and returns how much was used. It
// leaves a line that's longer than a piece to the io.Reader.
fn read_directly<E>(file: io.File, size: Size, consume: fn([u8]) -> Size fails E) -> Size {
  var piece = List.filled(piece_size, u8(0)), at: Size = 0
  loop {
    // The kernel copies faster from the start of a cache line.
    start = at.round_down(cache_line_size)
    wanted = min(piece_size, size - start)
    if file.read_at(start, edit piece[..wanted]) < wanted { fail file.error(:busy) }
    used = consume(piece[at - start..wanted])
    if used == 0 { return at }
    at += used
  }
}
