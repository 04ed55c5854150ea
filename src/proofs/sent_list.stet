// Why adding a line to the sent list adds just its page.
part of inputs

proof fn ending_lists_nothing(text: Str, ended: Str, name: PageName) {
  require ended == text or ended.bytes == text.bytes + ['\n']
  claim is_listed(ended, name) == is_listed(text, name)

  if ended != text {
    lists_by_bytes(ended, name)
    ending_adds_no_page(without_mark(text), name)
  }
}

proof fn line_lists_its_page(text: Str, added: PageName, longer: Str, name: PageName) {
  require added != :overflow, text.is_empty() or text.ends_with("\n")
  require longer.bytes == text.bytes + added.label().bytes + ['\n']
  claim is_listed(longer, name) == (is_listed(text, name) or name == added)

  spec line = added.label().bytes + ['\n']
  lists_by_bytes(text, name)
  lists_by_bytes(longer, name)
  label_is_a_line(added, name)
  prove without_mark(longer) == without_mark(text) + line
  lines_join(without_mark(text), line)
}

spec fn without_mark(text: [u8]) -> [u8] {
  if text.starts_with("\u{feff}") { text[3..] } else { text }
}

// As is_listed, but for bytes that have no byte-order mark.
spec fn has_line_for(text: [u8], name: PageName) -> Bool {
  any line in text.line_list() { lists(line, name) }
}

proof fn lists_by_bytes(text: Str, name: PageName) {
  claim is_listed(text, name) == has_line_for(without_mark(text), name)

  spec lines = without_mark(text).line_list()
  prove every at in 0..lines.size { text.lines()[at].bytes == lines[at] }
}

proof fn lines_join(above: [u8], below: [u8]) {
  require above.size == 0 or above[above.size - 1] == '\n'
  claim (above + below).line_list() == above.line_list() + below.line_list()
  decreases above.size

  if above.size > 0 {
    end = above.find_or_end('\n')
    lines_join(above[end + 1..], below)
  }
}

// The new LF may make a line ending of a CR that was part of the last line.
proof fn ending_adds_no_page(text: [u8], name: PageName) {
  claim has_line_for(text + ['\n'], name) == has_line_for(text, name)
  decreases text.size

  end = text.find_or_end('\n')
  prove (text + ['\n']).find_or_end('\n') == end
  if end < text.size {
    prove (text + ['\n'])[end + 1..] == text[end + 1..] + ['\n']
    ending_adds_no_page(text[end + 1..], name)
  } else if end > 0 and text[end - 1] == '\r' {
    prove text == text[..end - 1] + ['\r']
    cr_is_ignored(text[..end - 1], name)
  }
}

proof fn cr_is_ignored(line: [u8], name: PageName) {
  claim lists(line + ['\r'], name) == lists(line, name)
}

proof fn label_is_a_line(added: PageName, name: PageName) {
  require added != :overflow
  claim has_line_for(added.label().bytes + ['\n'], name) == (name == added)

  prove (added.label().bytes + ['\n']).line_list() == [added.label().bytes]
}
