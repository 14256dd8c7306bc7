import system { FakeDisk }
import ./drive { put, symlink }
import ./sample_fonts { sample_font }

with Fs, Disk, FileInfo, FileControl = FakeDisk.new()

fn request(name: Str, is_music: Bool = false) -> FontRequest {
  FontRequest { name, is_music, offset: 0 }
}

fn paths_for(wanted: FontRequest) -> List<Text> {
  var library = Library()
  library.find(wanted, ["/first", "/second"]).map(offer => offer.path)
}

test "each face comes from the first folder that has it" {
  put("/first/deep/1.otf", sample_font("House Serif"))
  put("/first/licence.txt", "")
  put("/second/2.otf", sample_font("House Serif"))
  put("/second/3.otf", sample_font("House Serif", "Bold"))
  put("/second/4.otf", sample_font("House"))
  name = each("House Serif", "houseserif", "House Serif Semi-Bold Italic 10.5")
  expect paths_for(request(name)) == ["/first/deep/1.otf", "/second/3.otf"]
  expect paths_for(request("House Sans")) == []
}

test "a word that might be a style is first tried as part of the family" {
  put("/first/1.otf", sample_font("Old"))
  put("/second/2.otf", sample_font("Old Roman"))
  expect paths_for(request("Old Roman Bold")) == ["/second/2.otf"]
}

test "links are followed, even round a loop or to nothing" {
  put("/elsewhere/1.otf", sample_font("A"))
  symlink("/first/more", "/elsewhere")
  symlink("/first/again", "/first")
  symlink("/first/gone.otf", "/nowhere")
  expect paths_for(request("A")) == ["/first/more/1.otf"]
}

test "a music font is found by the names of its files" {
  for name in ["quill-11", "quill-20", "quill-brace", "quill-text"] {
    put("/first/{name}.otf", sample_font("Emmentaler"))
  }

  expect paths_for(request("Quill", is_music: true))
    == ["/first/quill-11.otf", "/first/quill-20.otf", "/first/quill-brace.otf"]
}

test "LilyPond's own fonts are known" {
  expect is_built_in(request(each("sans-serif", "emmentaler", "TeX Gyre Schola Bold")))
  expect not is_built_in(request("Serif Deluxe"))
}
