import system { FakeDisk }
import ./drive { put }

with Fs, Disk, FileInfo, FileControl = FakeDisk.new()

test "a file that changes while it's being read is refused" {
  put("/art/logo.eps", "%!PS")
  id = identify("/art/logo.eps") else panic("it was just saved")
  expect with_file("/art/logo.eps", id, file => {
    io.open_to_write("/art/logo.eps").add(" more")
    file.read_all()
  }) fails io.Error { reason: :changed, .. }
}
