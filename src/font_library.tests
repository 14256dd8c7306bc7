import io
import system { FakeDisk }
import ./drive { put, symlink }
import ./licensing { Policy }
import ./sample_fonts { sample_font }

with Fs, Disk, FileInfo, FileControl = FakeDisk.new()

fn request(name: Str, is_music: Bool = false) -> FontRequest {
  FontRequest { name, is_music, offset: 0 }
}

fn paths_for(wanted: FontRequest) -> List<Text> {
  var library = Library()
  library.find(wanted, ["/first", "/second"]).map(offer => offer.path)
}

test "each face comes from the first folder that has it" {
  put("/first/deep/1.otf", sample_font("House Serif"))
  put("/first/licence.txt", "")
  put("/second/2.otf", sample_font("House Serif"))
  put("/second/3.otf", sample_font("House Serif", "Bold"))
  put("/second/4.otf", sample_font("House"))
  name = each("House Serif", "houseserif", "House Serif Semi-Bold Italic 10.5")
  expect paths_for(request(name)) == ["/first/deep/1.otf", "/second/3.otf"]
  expect paths_for(request("House Sans")) == []
}

test "a word that might be a style is first tried as part of the family" {
  put("/first/1.otf", sample_font("Old"))
  put("/second/2.otf", sample_font("Old Roman"))
  expect paths_for(request("Old Roman Bold")) == ["/second/2.otf"]
}

test "links are followed, even round a loop or to nothing" {
  put("/elsewhere/1.otf", sample_font("A"))
  symlink("/first/more", "/elsewhere")
  symlink("/first/again", "/first")
  symlink("/first/gone.otf", "/nowhere")
  expect paths_for(request("A")) == ["/first/more/1.otf"]
}

test "a folder that can't be read isn't passed over, since a later one may have the face" {
  put("/first/deep/1.otf", sample_font("A"))
  Fs.denied = ["/first/deep"]
  expect paths_for(request("A")) fails io.Error { reason: :denied, .. }
}

test "a music font is found by the names of its files" {
  for name in ["quill-11", "quill-20", "quill-brace", "quill-text"] {
    put("/first/{name}.otf", sample_font("Emmentaler"))
  }

  expect paths_for(request("Quill", is_music: true))
    == ["/first/quill-11.otf", "/first/quill-20.otf", "/first/quill-brace.otf"]
}

test "LilyPond's own fonts are known" {
  expect is_built_in(request(each("sans-serif", "emmentaler", "TeX Gyre Schola Bold")))
  expect not is_built_in(request("Serif Deluxe"))
}

table Title | text: Str {
  plain     | "Quill"
  spaced    | "Old Quill"
  dashed    | "LV-Goldenage"
  numbered  | "Quill-20"
}

table Ending | text: Str {
  bare       | ".otf"
  sized      | "-20.otf"
  capitals   | "-BRACE.OTF"
}

data Shelved { stem: Title, ending: Ending, family: Title }

test "the name that finds a font also restricts it" (files: List<Shelved>) {
  for file in files {
    put("/first/{file.stem.text}{file.ending.text}", sample_font(file.family.text))
  }

  var library = Library()
  for title in Title.all {
    for is_music in [false, true] {
      for offer in library.find(request(title.text, is_music), ["/first"]) {
        font = originals.read_font(offer.path, offer.id) else panic("only fonts are offered")
        expect Policy { restrict: [title.text] }.restriction(font, [search.name_of(offer.path)])
          == :by_publisher
      }
    }
  }
}
