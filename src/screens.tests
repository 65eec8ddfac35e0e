// Helpers that read what a player was sent.

// The mark on each of the 64 squares, row by row, in the last picture that `text` has.
pub fn marks_in(text: Str) -> List<u8> {
  rows = text.lines().filter(line => line.starts_with("|"))
  rows.last_items(8).flat_map(row => List.filled_by(8, x => row[3 * x + 2]))
}
