// Which names a district or an office may have, so that a reader can't mistake one in print.
import json
import unicode
import ./invalid { Invalid }

// What a bulletin prints for a section with no rows.
pub const empty_list = "none"

// A name with a line break in it could pass for a line of the bulletin, and of two districts that
// look alike, the normal one could be taken for the unknown one.
pub fn check_names(names: [Text]) {
  var by_look = Map<Text, Text>()
  for name in names {
    look = as_seen(name)
    if look.is_empty() or name.chars.any(c => c.is_unsafe_to_print()) {
      fail Invalid { reason: "the name {json.quote(name)} is blank or has a control character" }
    }

    if name.chars.first_where(is_false_space) is some(blank) {
      code = Int(blank).hex(4).upper_ascii()
      fail Invalid {
        reason: "the name {json.quote(name)} has U+{code}, a blank that isn't a space",
      }
    }

    if by_look.get(look) is some(twin) {
      fail Invalid { reason: "the name {json.quote(name)} would look like {json.quote(twin)}" }
    }

    by_look[look] = name
  }
}

// An office whose report is left out has a line with just its name.
pub fn check_office_names(names: [Text]) {
  check_names(names)
  for name in names {
    if as_seen(name).equals_no_case_ascii(empty_list) {
      fail Invalid { reason: "an office named {json.quote(name)} would read as an empty list" }
    }
  }
}

// These show as a gap in some terminals and as nothing in others, so a name that has one has no one
// look. A soft hyphen takes a column too, but as a hyphen.
fn is_false_space(c: Char) -> Bool {
  match c {
    // The blanks of braille, hieroglyphs and music, and the markers for annotations and objects.
    '\u{2800}' | '\u{13441}' | '\u{13442}' | '\u{1d159}' | '\u{fff9}'..='\u{fffc}' => true
    else => unicode.is_default_ignorable(c) and unicode.char_width(c) > 0 and c != '\u{ad}'
  }
}

// A name without its invisible characters and extra spaces, and with accents written one way.
fn as_seen(name: Str) -> Text {
  var visible = ""
  for c in name.chars {
    if not unicode.is_default_ignorable(c) { visible.push_char(c) }
  }

  unicode.nfc(unicode.words(visible).join(" "))
}
