// Reads the exported Markdown as a person would, without any of the code that wrote it.
import ./incident { Id, MarkLink }

// A quoted line, with whatever the export lists under it.
pub data Citation {
  id: Id,
  source: Text,
  quote: Text = "",
  when: Text = "",
  causes: List<Id> = [],
  unordered: List<Id> = [],
  assumed: List<Id> = [],
}

// A step, or one link or assumption of a contradiction. `remark` is the text before its first
// citation.
pub data Section { heading: Text, remark: Text = "", citations: List<Citation> = [] }

// `paragraphs` are the lines before its first section.
pub data Chapter { heading: Text, paragraphs: List<Text> = [], sections: List<Section> = [] }

pub fn ids_in(text: Str) -> List<Id> {
  words = text.replace("*", " ").replace(",", " ").words().map(it => Text(it))
  words.filter_map(word => Id.of(try word.strip_prefix("E")?.to_int()))
}

pub fn link_in(text: Str, is_withdrawn: Bool = false) -> MarkLink {
  [cause, effect] = ids_in(text) else panic("that isn't a link")
  MarkLink { cause, effect, is_withdrawn }
}

// The first chapter is the title's.
pub fn chapters(markdown: Str) -> List<Chapter> {
  var found = List<Chapter>(), fence: Text? = none
  for line in markdown.lines() {
    if line.is_empty() { continue }
    if fence is none and (line.strip_prefix("# ") else line.strip_prefix("## ")) is some(heading) {
      found.push(Chapter { heading })
      continue
    }

    edit chapter = found[found.size - 1]
    if fence is none and line.strip_prefix("### ") is some(heading) {
      chapter.sections.push(Section { heading })
    } else if chapter.sections.is_empty() {
      chapter.paragraphs.push(line)
    } else {
      chapter.sections[chapter.sections.size - 1].read(line, edit fence)
    }
  }

  expect fence is none
  found
}

fn Section.read(edit self, line: Str, edit fence: Text?) {
  if fence is none and line.starts_with("**E") {
    (label, some(rest)) = line.cut('(') else panic("a citation has no source")
    @citations.push(Citation { id: ids_in(label)[0], source: rest.cut(')').0 })
    return
  }

  if @citations.is_empty() {
    @remark.add(line)
    return
  }

  edit citation = @citations[@citations.size - 1]
  if fence is some(open) {
    if line.starts_with(open) { fence = none } else { citation.quote.add(line) }
  } else if line.starts_with("```") {
    fence = Text(line)
  } else if line.strip_prefix("- When: ") is some(when) {
    citation.when.add(when)
  } else if line.strip_prefix("- Caused by ") is some(ids) {
    citation.causes.append(ids_in(ids))
  } else if line.strip_prefix("- Can't be put in order with ") is some(ids) {
    citation.unordered.append(ids_in(ids))
  } else if line.strip_prefix("- Ordered only by assumption with ") is some(ids) {
    citation.assumed.append(ids_in(ids))
  } else {
    panic("the export has a stray line")
  }
}

// The events of each step of the timeline.
pub fn steps(markdown: Str) -> List<List<Id>> {
  timeline = chapters(markdown).first_where(it => it.heading == "Timeline") else return []
  timeline.sections.map(step => step.citations.map(it => it.id))
}

// The timeline, as in "E1 | *E3 E2". A bar begins a step, and a star means "Arranged by hand".
pub fn outline(markdown: Str) -> Text {
  timeline = chapters(markdown).first_where(it => it.heading == "Timeline") else return ""
  timeline.sections
    .map(step => {
      star = if step.remark == "Arranged by hand." { "*" } else { step.remark }
      star + step.citations.map(it => "E{it.id}").join(" ")
    })
    .join(" | ")
}
