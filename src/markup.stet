// LilyPond's own markup commands. Only their arguments show where a markup without braces ends.

pub type Parameter = value | markup  // A value is Scheme's. A list of markups counts as a markup.

// `name` has no backslash. Returns none if LilyPond has no markup command of that name.
pub fn parameters_of(name: [u8]) -> List<Parameter>? {
  match name {
    "coda" | "doubleflat" | "doublesharp" | "draw-hline" | "eyeglasses" | "fermata" | "flat"
      | "natural" | "null" | "segno" | "semiflat" | "semisharp" | "sesquiflat" | "sesquisharp"
      | "sharp" | "strut" | "table-of-contents" | "text-doubleflat" | "text-doublesharp"
      | "text-flat" | "text-natural" | "text-sharp" | "varcoda" => []
    "abs-hspace" | "abs-vspace" | "accidental" | "backslashed-digit" | "bar-line" | "char"
      | "compound-meter" | "discant" | "draw-dashed-line" | "draw-dotted-line" | "draw-line"
      | "freeBass" | "fret-diagram" | "fret-diagram-terse" | "fret-diagram-verbose" | "fromproperty"
      | "harp-pedal" | "hspace" | "justify-field" | "justify-string" | "left-brace" | "lookup"
      | "markalphabet" | "markletter" | "multi-measure-rest-by-number" | "musicglyph" | "polygon"
      | "postscript" | "property-recursive" | "rest" | "right-brace" | "simple" | "slashed-digit"
      | "stdBass" | "stdBassIV" | "stdBassV" | "stdBassVI" | "stencil" | "string-lines"
      | "text-accidental" | "tied-lyric" | "triangle" | "verbatim-file" | "vspace"
      | "wordwrap-field" | "wordwrap-string" => [:value]
    "customTabClef" | "note" | "path" | "qr-code" | "rest-by-number" | "woodwind-diagram"
      | "wordwrap-string-internal" => [:value, :value]
    "arrow-head" | "beam" | "draw-circle" | "draw-squiggle-line" | "epsfile" | "filled-box"
      | "image" | "note-by-number" => [:value, :value, :value]
    "bold" | "box" | "bracket" | "caps" | "center-align" | "center-column" | "circle" | "column"
      | "column-lines" | "concat" | "dir-column" | "dynamic" | "ellipse" | "figured-bass"
      | "fill-line" | "finger" | "first-visible" | "fontCaps" | "hbracket" | "huge" | "italic"
      | "justify" | "justify-line" | "justified-lines" | "large" | "larger" | "left-align"
      | "left-column" | "line" | "medium" | "normal-size-sub" | "normal-size-super" | "normal-text"
      | "normal-weight" | "normalsize" | "number" | "oval" | "overlay" | "overtie" | "parenthesize"
      | "right-align" | "right-column" | "roman" | "rounded-box" | "sans" | "serif" | "small"
      | "smallCaps" | "smaller" | "sub" | "super" | "teeny" | "text" | "tie" | "tiny"
      | "transparent" | "typewriter" | "underline" | "undertie" | "upright" | "vcenter"
      | "volta-number" | "whiteout" | "with-true-dimensions" | "wordwrap" | "wordwrap-lines" => [
        :markup,
      ]
    "abs-fontsize" | "fontsize" | "halign" | "hcenter-in" | "if" | "keep-with-tag" | "lower"
      | "magnify" | "map-markup-commands" | "on-the-fly" | "override" | "override-lines"
      | "pad-around" | "pad-markup" | "pad-x" | "page-link" | "raise" | "remove-with-tag"
      | "replace" | "rotate" | "scale" | "tag" | "translate" | "translate-scaled" | "unless"
      | "with-color" | "with-link" | "with-string-transformer" | "with-true-dimension" | "with-url"
      | "table" | "wordwrap-internal" => [:value, :markup]
    "general-align" | "pad-to-box" | "with-dimension" | "with-dimensions" => [
      :value,
      :value,
      :markup,
    ]
    "pattern" => [:value, :value, :value, :markup]
    "auto-footnote" | "combine" | "footnote" | "fraction" | "with-dimensions-from"
      | "with-outline" => [:markup, :markup]
    "append-to-tag" | "page-ref" | "push-to-tag" | "with-dimension-from" => [
      :value,
      :markup,
      :markup,
    ]
    "put-adjacent" => [:value, :value, :markup, :markup]
    "fill-with-pattern" => [:value, :value, :markup, :markup, :markup]
    "align-on-other" => [:value, :value, :markup, :value, :markup]
    else => none
  }
}
