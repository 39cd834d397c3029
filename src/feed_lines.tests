// A line that's sent in pieces has to be the same as one that's sent whole.

test "an entry's line is its senses with its outline around them" (
  position: Position,
  article: Article,
  mark: Text?,
) {
  // Any text is tried, and so is one that looks like the field.
  headword = article.headword + each("", `"senses":[]`, `"senses`, `\`)
  whole = Article { ..article, headword }
  (opening, closing) = around_senses(position, whole, mark)
  expect opening + whole.senses.map(sense => json.encode(sense)).join(",") + closing
    == text_of(position, :entry(whole), mark)
}
