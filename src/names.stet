// Package names.

pub const longest_name = 64

pub type Name = Text
  where is_name(it), "must be 1 to 64 ASCII letters, digits or - _ . with no separator at an end"

fn is_separator(byte: u8) -> Bool { byte is '-' | '_' | '.' }

fn is_name(text: Str) -> Bool {
  1 <= text.size <= longest_name
    and text.bytes.all(byte => byte.is_letter() or byte.is_digit() or is_separator(byte))
    and not is_separator(text[0])
    and not is_separator(text[text.size - 1])
}

// As many names as one request may list.
pub type NameList = List<Name> where 1 <= it.size <= 20_000, "must have 1 to 20,000 names"
