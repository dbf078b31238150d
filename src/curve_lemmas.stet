// Steps for the proofs that a quick look at a file never turns a complete curve away.
part of curves

spec fn without_mark(text: [u8]) -> [u8] { text.strip_prefix("\u{feff}") else text }

// Whether the label is the first thing in the text, after any whitespace.
spec fn opens_with(text: [u8], label: [u8]) -> Bool { text.trim_start().starts_with(label) }

proof fn label_comes_first(line: [u8], text: [u8], label: [u8]) {
  require label.size > 0, is_labeled(line, label), line.is_prefix_of(text)
  claim opens_with(text, label)
}

proof fn signature_fits(contents: [u8]) {
  require contents.size >= signature_size, opens_with(without_mark(contents), "tool")
  claim is_signature(contents[..signature_size])
}

spec fn last_line_of(text: [u8]) -> [u8] { text[(text.find_last('\n') else -1) + 1..] }

proof fn line_list_ends_with_last_line(text: [u8]) {
  require text.size > 0, text[text.size - 1] != '\n'
  decreases text.size
  claim text.line_list().last() == last_line_of(text)

  end = text.find_or_end('\n')
  if end < text.size { line_list_ends_with_last_line(text[end + 1..]) }
}

proof fn last_line_is_suffix(text: Str) {
  require text.lines().size > 1, text[text.size - 1] != '\n'
  claim text.lines()[text.lines().size - 1] == last_line_of(text)

  line_list_ends_with_last_line(text)
}

proof fn last_line_fits(contents: [u8], from: Size) {
  require from < contents.size, contents.ends_with("\n")
  require opens_with(last_line_of(contents.trim_end()), "samples")
  claim may_have_trailer(contents[from..])
}
