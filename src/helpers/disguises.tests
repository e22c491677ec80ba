import unicode

// Ways to write "Telón fijo" that a reader would take for the same name.
pub type Disguise =
  | capitals
  | padded
  | two_spaces
  | hard_space
  | line_break
  | zero_width
  | soft_hyphen
  | ligature
  | loose_accent

pub fn Disguise.over(self, name: Str) -> Text {
  match self {
    :capitals => unicode.upper(name)
    :padded => " {name}\u{a0}"
    :two_spaces => name.replace("n f", "n  f")
    :hard_space => name.replace(" ", "\u{a0}")
    :line_break => name.replace(" ", "\n")
    :zero_width => "{name}\u{200b}"
    :soft_hyphen => name.replace("Te", "Te\u{ad}")
    :ligature => name.replace("fi", "\u{fb01}")
    :loose_accent => name.replace("ó", "o\u{301}")
  }
}
