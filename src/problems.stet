// Why a reference can't be carried into the new folder, or back into the office.

// A survey knows each source by its FileId. A return knows it by the name that's shown for it.
pub data Problem<Id> { source: Id, line: Int, trouble: Trouble }

pub fn Problem.message(self, source_name: Str) -> Text {
  "{source_name}:{@line}: {@trouble.message()}"
}

pub type Trouble =
  | missing(name: Text)
  | holds_font(name: Text, font: Text)
  | ambiguous(name: Text)
  | rival_fonts(name: Text)
  | renamed_font(file: Text)
  | scheme_module(file: Text)
  | other_search_order
  | computed(command: Text)
  | in_return(ReturnTrouble)

// What only a return can meet.
pub type ReturnTrouble =
  | leads_out(name: Text)
  | new_font(name: Text)
  | no_original(name: Text)
  | attachment(name: Text)
  | no_font_folder(name: Text)
  | hidden(name: Text)
  | lost_font(name: Text)

fn Trouble.message(self) -> Text {
  match self {
    :missing(name) => "\"{name}\" isn't anywhere in the search order"
    :holds_font(name, font) => "\"{name}\" holds the restricted font {font}"
    :ambiguous(name) => "\"{name}\" leads to different files, depending on what includes this one"
    :rival_fonts(name) => "the font \"{name}\" comes from two files, which can't share a folder"
    :renamed_font(file) =>
      "the music font's file {file} is found by its name, which its copy can't keep"
    :scheme_module(file) => "{file} is used as a Scheme module, and modules aren't gathered"
    :other_search_order => "relative-includes is set here, and disagrees with the search order"
    :computed(command) => "can't tell what {command} uses without running it"
    :in_return(trouble) => trouble.message()
  }
}

fn ReturnTrouble.message(self) -> Text {
  match self {
    :leads_out(name) => "\"{name}\" leads out of the returned project"
    :new_font(name) => "\"{name}\" is a new font, and fonts aren't brought back"
    :no_original(name) => "\"{name}\" has no original in the office now"
    :attachment(name) => "\"{name}\" was sent as an attachment"
    :no_font_folder(name) => "\"{name}\" doesn't stand for any one font folder in the office"
    :hidden(name) => "\"{name}\" is LilyPond's own file, but the office has one of that name"
    :lost_font(name) => "the font \"{name}\" wouldn't be found in the office"
  }
}
