// Where a survey looks for files. All that it does differently for a return is here.
import ./problems { Trouble }
import ./references { Reference, Use }
import ./returned { Returned }
import ./search { Origin, SearchOrder }

pub type Scope = office(SearchOrder) | returned(Returned)

pub fn Scope.order(self) -> read SearchOrder {
  match self {
    :office(order) => order
    :returned(returned) => returned.order
  }
}

pub spec fn Scope.search_paths(self, name: Str, use: Use, origin: Origin) -> List<List<u8>> {
  match self {
    :office(order) => search.paths_in_order(order, name, use, origin)
    :returned(returned) => {
      if returned.spot(name, use, origin)?.path is some(path) { [path.bytes] } else { [] }
    }
  }
}

// Returns the paths that a reference's name may mean. It reaches the first one that's there.
pub fn Scope.candidates(self, name: Str, use: Use, origin: Origin) -> List<Text> {
  claim result == @search_paths(name, use, origin)

  match self {
    :office(order) => order.candidates(name, use, origin)
    :returned(returned) => {
      if returned.spot(name, use, origin)?.path is some(path) { [path] } else { [] }
    }
  }
}

// Returns why a reference reaches none of its candidates, or none if LilyPond has the file itself.
pub fn Scope.why_unreached(self, reference: Reference, origin: Origin) -> Trouble? {
  Reference { name, use, .. } = reference
  if self is :returned(returned) and returned.leads_out(name, use, origin) {
    return :in_return(:leads_out(name))
  }

  if search.is_built_in_file(name, use) { none } else { :missing(name) }
}

// Returns where a score's fonts are looked for, given the files and folders that its sources add.
pub fn Scope.font_locations(self, added: [Text]) -> List<Text> {
  match self {
    :office(order) => added + order.font_folders
    // No font comes back, and a returned font folder may have links that lead out.
    :returned(_) => []
  }
}
