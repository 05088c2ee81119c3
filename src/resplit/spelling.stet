// Which names count as the same.
import unicode

// Tabs and line breaks are control characters too, but they count as spacing.
fn is_invisible(char: Char) -> Bool {
  unicode.is_default_ignorable(char) or (unicode.category(char) is :control and not char.is_space())
}

pub fn without_invisible(name: Str) -> Text { unicode.split_where(name, is_invisible).join("") }

// Two names have the same key if they differ only in case, spacing or invisible characters, which
// pasted text often carries.
pub fn name_key(name: Str) -> Text {
  unicode.name_key(unicode.words(without_invisible(name)).join(" "))
}
