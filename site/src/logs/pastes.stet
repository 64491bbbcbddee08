// Turns text that was pasted, or read from a file, into a log's lines.

// After its escape and its bracket, a terminal's code has parameters, modifiers and one last byte.
const code_parameters = ascii_set_where(byte => byte is '0'..='?')
const code_modifiers = ascii_set_where(byte => byte is ' '..='/')

// Splits pasted text into lines. Blank ones are kept, except at the end, so that the line numbers
// match the file's.
pub fn split(pasted: Str) -> List<Text> {
  var found: List<Text> = pasted.lines().map(line => as_shown(line))
  while found.last() is some(last) and last.is_blank() { _ = found.pop() }
  found
}

// Leaves out a terminal's codes, such as colors, and the byte order mark that may begin each file.
fn as_shown(line: Str) -> Text {
  var plain = "", rest = line.strip_prefix("\u{feff}") else line
  while rest.cut_text("\u{1b}[") is (before, some(code)) {
    plain.add(before.strip_suffix("\u{1b}(B") else before)  // That's part of tput's reset.
    last = code.bytes.skip(code.bytes.skip(0, code_parameters), code_modifiers)
    rest = if code.bytes.get(last) is some('@'..='~') { code[last + 1..] } else { code }
  }

  plain + rest
}
