// Keeps text from being read as Markdown. There's a function for each kind that the export holds.
import unicode

const sentence_marks = ascii_set(".,")

// Strangers can put text in a log, so the fence is longer than any that's in the line.
pub fn log_line(line: Str) -> Text {
  claim any fence: Text {
    result == "{fence}\n{line}\n{fence}"
      and fence.size >= 3
      and fence.bytes.all(it => it == '`')
      and not line.contains(fence)
  }

  var fence = "```"
  while line.contains(fence) {
    invariant fence.size >= 3 and fence.bytes.all(it => it == '`')

    fence = fence + fence
  }

  "{fence}\n{line}\n{fence}"
}

// For a log's name, or a sentence of the page's own that names logs. Unlike free text, it leaves a
// name such as "ops@www.db" as it's written.
pub fn log_names(text: Str) -> Text { on_one_line(text, is_free_text: false) }

// For a note, a reason or the title. Each web address in it is a link, and nothing else is markup.
pub fn free_text(text: Str) -> Text { on_one_line(text, is_free_text: true) }

fn on_one_line(text: Str, is_free_text: Bool) -> Text {
  claim not result.has('\n') and not result.has('\r')

  var written = ""
  for word in text.words() {
    if not written.is_empty() { written.add(" ") }
    var rest = word
    loop {
      if is_free_text and leading_address(rest) is some(address) {
        written.add("<{address}>")
        rest = rest[address.size..]
      }

      c = rest.next_char() else break
      if is_markup(c) or (is_free_text and is_github_markup(written, c, rest)) { written.add("\\") }
      written.push_char(c)
    }
  }

  written
}

fn is_markup(c: Char) -> Bool {
  c is '\\' | '`' | '*' | '_' | '[' | ']' | '<' | '&' | '~' | '#'
}

// It stops at a control character too, since a link can't hold one.
fn leading_address(text: Str) -> Str? {
  rest = try (text.strip_prefix("http://") else text.strip_prefix("https://"))
  (run, _) = unicode.split_prefix_where(
    rest,
    c => not (c.is_space() or c is '\0'..=' ' | '\u{7f}' | '<' | '>'),
  )
  place = run.trim_end_chars(sentence_marks)
  if place.is_empty() { none } else { text[..text.size - rest.size + place.size] }
}

// GitHub makes links of text such as "www.a.com", "ftp://a" and "a@b.com", and math of "$a$".
fn is_github_markup(before: Str, c: Char, after: Str) -> Bool {
  c is '@' | '$' or (c == ':' and after.starts_with("//")) or (c == '.' and before.ends_with("www"))
}

expect log_line("```") == "``````\n```\n``````"
expect log_names("SELECT *\n\n# <b>") == `SELECT \* \# \<b>`
