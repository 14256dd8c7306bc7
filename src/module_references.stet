// Finds the Scheme modules that a source uses.
part of references

// `file` is where Guile looks for the module, as house/tools.scm is for (house tools).
pub data ModuleUse { file: Text, offset: Size }

fn Reader.find_modules_at(self, index: Size, edit found: Found) {
  if not @is_scheme(index) { return }

  word = @text(index)
  if word is "use-modules" | "import" and @is_called(index) {
    for item in @items(index - 1) {
      if item != index { @use_module(index, item, edit found) }
    }
  } else if word is "#:use-module" | ":use-module" | "#:autoload" {
    @use_module(index, index + 1, edit found)
  } else if word is "@" | "@@" | "resolve-module" | "resolve-interface" and @is_called(index) {
    @use_module(index, index + 1, edit found)
  }
}

fn Reader.use_module(self, command: Size, argument: Size, edit found: Found) {
  // The name may have options around it, as in ((house tools) #:select (f)) and (only (srfi 1) f).
  var list = argument
  while @items(list).first_where(item => @tokens[item].kind == :open) is some(inner) {
    list = inner
  }

  names = @items(list).map(item => @text(item).utf8_lossy())
  if names.is_empty() {
    found.computed.push(@computed(command))
  } else {
    found.modules.push(ModuleUse { file: "{names.join("/")}.scm", offset: @tokens[list].start })
  }
}
