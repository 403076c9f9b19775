// How a load's name is printed, and when two names count as the same.
part of loads

import printf
import unicode

// A name as the report gives it. The invisible direction marks of Hebrew and Arabic text are left
// out, and a control character is replaced, so that it can't break a line.
pub fn printed_name(name: Str) -> Text {
  unmarked = name.replace("\u{200e}", "").replace("\u{200f}", "").replace("\u{61c}", "")
  printf.replace_control_chars(unmarked)
}

// The names that have been given so far, as they look in the file and in the report.
type NameSet { typed: Set<Text> = Set(), printed: Set<Text> = Set() }

// Returns false if the name looks like an earlier one. Neither comparison covers the other: a tab
// looks like a space in the file, but is printed as any other control character is.
fn NameSet.add(edit self, name: Str) -> Bool {
  @typed.add(name_key(name)) and @printed.add(name_key(printed_name(name)))
}

// A name without its case or invisible characters, and with every kind of space as a plain one.
fn name_key(name: Str) -> Text {
  var visible = ""
  for c in name.chars {
    if not unicode.is_default_ignorable(c) {
      visible.push_char(if c.is_space() { ' ' } else { c })
    }
  }

  unicode.name_key(visible)
}
