// Reads a printed report back, as a user would.

// A line at the margin, and the indented lines under it.
pub data Section { heading: Text, lines: List<Text> = [] }

pub fn sections_of(page: Str) -> List<Section> {
  var sections = List<Section>()
  for line in page.lines() {
    if line.strip_prefix("  ") is some(finding) {
      sections[sections.size - 1].lines.push(finding)
    } else {
      sections.push(Section { heading: line })
    }
  }

  sections
}

// The lines under the heading that begins with `title`. There are none if it isn't there.
pub fn lines_under(page: Str, title: Str) -> List<Text> {
  section = sections_of(page).first_where(each => each.heading.starts_with(title)) else return []
  section.lines
}
