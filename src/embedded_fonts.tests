import system { FakeDisk }
import ./drive { put }

with Fs, Disk, FileInfo, FileControl = FakeDisk.new()

fn fonts_in(contents: [u8]) -> Text {
  put("/art/logo.eps", contents)
  names_in(io.open("/art/logo.eps")).join(" ")
}

test "only a file that begins as PostScript does is read" {
  expect fonts_in("%!/FontName/A") == "A"
  expect fonts_in(concat([[0xc5, 0xd0, 0xd3, 0xc6, 30, 0, 0, 0xff], "/FontName/A"])) == "A"
  expect fonts_in("{each("", "%", " %!", "%PDF-1.4\n%!")}\n/FontName/A") == ""
  expect fonts_in("") == ""
}

test "each way to declare a font" {
  text = each(
    "/FontName /A-1 def",
    "<</FontName/A-1/FontType 1>>",
    "/FontName \t\r\n /A-1% why",
    "\n%%BeginFont: A-1\n",
    "\r%%BeginFont:A-1 printer\r",
    "\r\n%%BeginResource: font A-1 1200 3400\r\n",
    "/FontName\n\n%%BeginResource:  font\tA-1",
  )
  expect fonts_in("%!{text}") == "A-1"
}

test "what only looks like a font's declaration" {
  text = each(
    "/FontName get /A",
    "/FontNames /A FontName /A",
    "/A findfont",
    " %%BeginFont: A\n %%BeginFont: A",
    "\n%%BeginFont:\nA",
    "\n%%BeginResource: procset A\n%%BeginResource: fontset A",
    "\n%%DocumentNeededResources: font A\n%%+ font A",
    "/FontName /",
  )
  expect fonts_in("%!{text}") == ""
}

test "fonts come once each, in the file's order" {
  expect fonts_in("%!/FontName/B\n%%BeginFont: ABCDEF+A\n/FontName/A/FontName/FontName/C")
    == "B A FontName C"
}

test without_subset_prefix {
  "ABCDEF+A"        => "A"
  "ABCDEF+GHIJKL+A" => "GHIJKL+A"
  "ABCDE+A"         => "ABCDE+A"
  "ABCDEFG+A"       => "ABCDEFG+A"
  "ABCDE1+A"        => "ABCDE1+A"
}

test "a font is found wherever one piece of the file ends and the next begins" {
  start = each("/FontName  /", "\r\n%%BeginFont: ", "\r%%BeginResource: font ")
  names = List.filled_by(600, index => "Font-{index.zero_pad(3)}")
  declarations = names.map(name => start + name).join("")
  expect fonts_in("%!{"x".repeat(each(0..32))}{declarations}") == names.join(" ")
  expect fonts_in("%!{"x".repeat(100_000)}{start}A") == "A"
}
