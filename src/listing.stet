// A query's reply, which is `OK n` and n lines. It may come to gigabytes, so it's kept in pieces,
// and no step in sending it takes long. The pieces are frozen, so that a helper thread's listing
// isn't copied.

const piece_size = 64 << 10

pub type Listing {
  line_count: Int = 0,
  pieces: List<Frozen<Text>> = [],
  rest: Text = "",  // The lines after those, which don't yet fill a piece.
}

pub fn Listing.new(lines: [Text]) -> Listing {
  var listing = Listing {}
  listing.add_all(lines)
  listing
}

pub fn Listing.add(edit self, line: Str) {
  @line_count += 1
  @rest.add("{line}\n")
  if @rest.size >= piece_size { @pieces.push(Frozen.of(replace(edit @rest, ""))) }
}

pub fn Listing.add_all(edit self, lines: [Text]) {
  for line in lines { @add(line) }
}

// Returns the reply as it's sent. The heading is part of the first piece, so that a short reply
// takes just one write.
pub fn Listing.into_pieces(take self) -> List<Frozen<Text>> {
  Listing { line_count, pieces, rest } = take self
  var all = pieces
  all.push(Frozen.of(rest))
  all[0] = Frozen.of("OK {line_count}\n{all[0].value}")
  all
}

test "the pieces are small, and have the heading and then every line once and in order" {
  lines = List.filled_by(each(0, 1, 20_000), i => "line {i}")
  heading = "OK {lines.size}\n"
  texts = Listing(lines).into_pieces().map(piece => piece.value)
  expect texts.join("") == heading + lines.map(line => "{line}\n").join("")
  expect texts[0].size < heading.size + piece_size + 12
  expect texts[1..].all(text => text.size < piece_size + 12)
}
