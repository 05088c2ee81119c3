// Which names count as the same.
import unicode

pub fn without_invisible(name: Str) -> Text {
  unicode.split_where(name, unicode.is_default_ignorable).join("")
}

// Two names have the same key if they differ only in case, spacing or invisible characters, which
// pasted text often carries.
pub fn name_key(name: Str) -> Text {
  unicode.name_key(unicode.words(without_invisible(name)).join(" "))
}
