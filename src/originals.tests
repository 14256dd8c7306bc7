import system { FakeDisk }
import ./drive { put }

with Fs, Disk, FileInfo, FileControl = FakeDisk.new()

test "a file that changes while it's being read is refused" {
  put("/art/logo.eps", "%!PS")
  id = identify("/art/logo.eps") else panic("it was just saved")
  expect with_file("/art/logo.eps", id, file => {
    io.open_to_write("/art/logo.eps").add(" more")
    file.read_all()
  }) fails io.Error { reason: :changed, .. }
}

test "files differ if any byte does" {
  var bytes = List.filled(2 * piece_size + 1, u8(0))
  for path in ["/a.eps", "/b.eps"] { put(path, bytes) }
  expect are_equal("/a.eps", "/b.eps")

  bytes[each(0, piece_size - 1, piece_size, 2 * piece_size)] = 1
  put("/b.eps", bytes)
  expect not are_equal("/a.eps", "/b.eps")
}
