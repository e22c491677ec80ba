// Operators tick equipment by its name, and people sign with theirs, so names mustn't look alike.
import unicode

// A browser draws any run of spaces as one, and some characters not at all.
pub fn as_it_looks(name: Str) -> Text {
  drawn = unicode.nfkc(unicode.split_where(name, unicode.is_default_ignorable).join(""))
  unicode.name_key(unicode.words(drawn).join(" "))
}
