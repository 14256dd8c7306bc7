// Puts together the settings from the options and from each configuration file.
part of main

fn read_settings(options: Options) -> Configuration {
  claim if succeeds { are_settings_of(result, options) }

  configure(options, read_config_files(options))
}

spec fn are_settings_of(settings: Configuration, options: Options) -> Bool {
  any read_config_files(given) returned files {
    given == options
      and is_order_of(settings.order, options, files)
      and is_policy_of(settings.policy, options, files)
  }
}

data ConfigFile { path: Text, text: Text }

fn read_config_files(options: Options) -> List<ConfigFile> {
  claim if succeeds {
    result.size == options.config.size
      and every index, file in result { was_read(options.config[index], file) }
  }

  var files = List<ConfigFile>()
  for file in options.config {
    text = io.read_text(file.path()) catch e {
      fail Stop { reason: :bad_input, message: e.unquoted() }
    }

    files.push(ConfigFile { path: file.text(), text })
  }

  files
}

spec fn was_read(named: cli.File, file: ConfigFile) -> Bool {
  file.path == named.text()
    and any io.read_text(path, _) returned text { path == named.path() and text == file.text }
}

// Whether the policy has each pattern from the options and from every file, and no other.
spec fn is_policy_of(policy: Policy, options: Options, files: [ConfigFile]) -> Bool {
  policy.restrict
      == options.restrict.map(pattern => pattern.bytes)
        + files.flat_map(file => values_of("restrict", lines_of(file.text)))
    and policy.allow
      == options.allow.map(pattern => pattern.bytes)
        + files.flat_map(file => values_of("allow", lines_of(file.text)))
}

// Whether the order has the options' folders, and then each file's.
spec fn is_order_of(order: SearchOrder, options: Options, files: [ConfigFile]) -> Bool {
  order.folders == options.search.map(folder => folder.text().bytes) + paths_in("search", files)
    and order.font_folders
      == options.fonts.map(folder => folder.text().bytes) + paths_in("fonts", files)
    and order.relative_includes
      == (not options.no_relative_includes and every file in files {
        not values_of("relative-includes", lines_of(file.text)).has("no")
      })
}

// The options' paths to attach, and then each file's.
spec fn paths_to_attach(options: Options, files: [ConfigFile]) -> List<List<u8>> {
  options.attach.map(path => path.text().bytes) + paths_in("attach", files)
}

spec fn paths_in(keyword: Str, files: [ConfigFile]) -> List<List<u8>> {
  files.flat_map(file => paths_of(keyword, lines_of(file.text), search.folder_of(file.path)))
}

fn configure(options: Options, files: [ConfigFile]) -> Configuration {
  claim if succeeds { is_policy_of(result.policy, options, files) }
  claim if succeeds { is_order_of(result.order, options, files) }
  claim if succeeds { result.to_attach == paths_to_attach(options, files) }

  var settings = Configuration {
    order: SearchOrder {
      folders: options.search.map(folder => folder.text()),
      font_folders: options.fonts.map(folder => folder.text()),
      relative_includes: not options.no_relative_includes,
    },
    policy: Policy { restrict: options.restrict, allow: options.allow },
    to_attach: options.attach.map(path => path.text()),
  }

  for index, file in files {
    invariant is_order_of(settings.order, options, files[..index])

    settings.add_file(file.text, search.folder_of(file.path)) catch bad {
      fail Stop { reason: :bad_input, message: "{file.path}:{bad.line}: {bad.message}" }
    }
  }

  settings
}
