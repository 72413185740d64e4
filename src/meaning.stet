// What a description means, which the claims in layout.stet hold the network to.
part of layout

// A line's words, up to any comment.
spec fn words_in(line: [u8]) -> List<[u8]> {
  words = line.word_list()
  words[..words.find_where(word => word.starts_with("#")) else words.size]
}

// The words that a statement is written with.
spec fn spelling(statement: Statement) -> List<[u8]> {
  words: List<Str> = match statement {
    :junctions(names) => ["junction"] + names
    :pipe(name, from, to) => ["pipe", name, from, to]
    :valve(name, pipe, junction, false) => ["valve", name, pipe, junction]
    :valve(name, pipe, junction, true) => ["valve", name, pipe, junction, "stuck"]
    :source(name, place) => ["source", name, place]
    :customer(name, place, false) => ["customer", name, place]
    :customer(name, place, true) => ["customer", name, place, "protected"]
  }

  words.map(word => word.bytes)
}

// Whether the statements spell out exactly the written lines that have any words.
spec fn are_read_from(lines: [Line], written: [Str]) -> Bool {
  lines.map(line => spelling(line.statement))
    == written.map(line => words_in(line.bytes)).filter(words => words.size > 0)
}
