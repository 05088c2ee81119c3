// What the couple spent.
import unicode

// Categories that differ only in case are the same one.
pub type Category { pub readonly name: Text }

pub fn Category.new(name: Str) -> Category { Category { name: unicode.name_key(name) } }
