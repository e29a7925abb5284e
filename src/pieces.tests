import system { FakeDisk }

with Fs, Disk, FileInfo, FileControl = FakeDisk.new()

test "every byte is passed on once, however the lines fall across the pieces" {
  size = each(0, 5, piece_size, piece_size + 1, 3 * piece_size + 7)
  line_size = each(23, 64, piece_size - 1, piece_size + 1)
  contents =
    List.filled_by(size, i => if (i + 1) % line_size == 0 { u8(10) } else { u8(32 + i % 89) })
  io.save("log", contents)

  var passed = List<u8>()
  rest = read("log", text => {
    end = (text.find_last('\n') else -1) + 1
    passed.extend(text[..end])
    end
  })

  expect passed + rest == contents and not rest.has('\n')
}

// Resizes a file of three pieces once the first has been read, and returns how much is read in all.
fn bytes_read_if_resized(size: Size) -> Int {
  io.save("log", List.filled(3 * piece_size, u8(10)))
  var total = 0
  _ = read("log", text => {
    io.open_to_write("log").resize(size)
    total += text.size
    text.size
  })

  total
}

test "a log that grows is read as it was, and one that shrinks is refused" {
  expect bytes_read_if_resized(4 * piece_size) == 3 * piece_size
  expect bytes_read_if_resized(each(0, piece_size + 9)) fails io.Error { reason: :busy, .. }
}
