// Which names count as the same.
import unicode

// Two names have the same key if they differ only in case, spacing or invisible characters, which
// pasted text often carries.
pub fn name_key(name: Str) -> Text {
  visible = unicode.split_where(name, unicode.is_default_ignorable).join("")
  unicode.name_key(unicode.words(visible).join(" "))
}
