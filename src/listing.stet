// The lines of a reply, which may come to gigabytes. They're kept in pieces, so that no step in
// sending them takes long. The pieces are frozen, so that a helper thread's listing isn't copied.

const piece_size = 64 << 10

pub data Listing {
  line_count: Int = 0,
  pieces: List<Frozen<Text>> = [],
  rest: Text = "",  // The lines after those, which don't yet fill a piece.
}

pub fn Listing.new(lines: [Text]) -> Listing {
  var listing = Listing {}
  for line in lines { listing.add(line) }
  listing
}

pub fn Listing.add(edit self, line: Str) {
  @line_count += 1
  @rest.add("{line}\n")
  if @rest.size >= piece_size { @pieces.push(Frozen.of(replace(edit @rest, ""))) }
}

test "the pieces are small, and have every line once and in order" {
  lines = List.filled_by(each(0, 1, 20_000), i => "line {i}")
  listing = Listing(lines)
  texts = listing.pieces.map(piece => piece.value) + [listing.rest]
  expect listing.line_count == lines.size
  expect texts.join("") == lines.map(line => "{line}\n").join("")
  expect texts.all(text => text.size < piece_size + 12)
}
