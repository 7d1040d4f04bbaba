// Rewords json's errors for the command, so that each gives its line once, at the start, and an
// unknown field is named.
import json

// Here is all of json's wording that this relies on. An error's text is its `logged_path`, if it
// has one, and then its reason. The next three functions take apart reasons like these:
//
//   line 6: protectd isn't allowed here. Did you mean protected?
//   line 6: the name at column 9 isn't allowed here
//   must be JSON, but has a syntax error at line 6, column 43

fn line_at_start(reason: Str) -> Text? {
  if reason.starts_with("line ") { reason.cut(':').0 } else { none }
}

fn without_line(reason: Str, line: Str) -> Text {
  reason.replace("{line}: ", "").replace("at {line}, ", "at ")
}

// Returns none unless the reason is an unknown field. It's empty if json has no other to suggest.
fn suggestion_in(reason: Str) -> Str? { reason.cut_text(" isn't allowed here").1 }

// Gives a message such as `line 7: "policies[2]": ends before it begins`.
pub fn describe(error: json.Error, source: [u8]) -> Text {
  line = line_of(error, source) else return "{error}"
  reason = "{error.reason}"
  complaint = match suggestion_in(reason) {
    some(suggestion) =>
      "{quoted_if_odd(unknown_name(error, source))} isn't allowed here{suggestion}"
    none => without_line(reason, line)
  }

  "{line}: {path_prefix(error)}{complaint}"
}

// Returns text such as "line 3", or none if the error is about the whole file.
fn line_of(error: json.Error, source: [u8]) -> Text? {
  // An unknown field's offset is its value's, which may be on a later line than its name.
  if line_at_start("{error.reason}") is some(line) { return line }

  offset = try error.offset
  line_number = source.first_items(offset).count(byte => byte == '\n') + 1
  "line {line_number}"
}

// The text before the reason, such as `"policies[2]": `. json leaves an unknown name out of it.
// A kind in `claim_terms` is put back, unless it has a space and so could pass for more message.
fn path_prefix(error: json.Error) -> Text {
  message = "{error}"
  prefix = message.trim_suffix("{error.reason}")
  shows_kind = error.path.contains(".claim_terms.") and not error.path.has(' ')
  if shows_kind { prefix.replace(error.logged_path(), error.path) } else { prefix }
}

// Reads an unknown field's name from the file. json's reason may give only part of it, or none, and
// its path cuts a long name short.
fn unknown_name(error: json.Error, source: [u8]) -> Text {
  value_at = error.offset else panic("json says where an unknown field's value is")

  // The file is valid JSON as far as the value. So only a colon and white space follow the name's
  // closing quote, and any quote inside the name comes straight after a backslash. The opening
  // quote comes after a brace, a comma or white space, so the scan stops there, short of byte 0.
  end = source[..value_at].find_last('"') else panic("a name comes before its value")
  var start = end - 1
  while source[start] != '"' or source[start - 1] == '\\' { start -= 1 }
  json.decode<Text>(source[start..=end]) catch _ { panic("json has read it already") }
}

const word_bytes = ascii_set_where(c => c.is_letter() or c.is_digit() or c is '_' | '-' | '.')

fn quoted_if_odd(name: Str) -> Text {
  is_word = not name.is_empty() and name.bytes.all(byte => word_bytes.has(byte))
  if is_word { name } else { json.quote(name) }
}
