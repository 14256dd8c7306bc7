// Turns an offset in a source into the number of its line.

pub type Lines { starts: List<Size> }

pub fn Lines.new(bytes: [u8]) -> Lines {
  var starts: List<Size> = [0]
  for offset, byte in bytes {
    if byte == '\n' { starts.push(offset + 1) }
  }

  Lines { starts }
}

pub fn Lines.number_at(self, offset: Size) -> Int {
  @starts.partition_point(start => start <= offset)
}

expect Lines("a\nb").number_at(1) == 1 and Lines("a\nb").number_at(2) == 2
