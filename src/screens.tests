// Helpers that read what a player was sent.

// The mark on each of the 64 squares, row by row, in the last picture that `text` has.
pub fn marks_in(text: Str) -> List<u8> { column_of_cells(text, 1) }

// The dancer's letter on each of those squares, or a space.
pub fn dancers_in(text: Str) -> List<u8> { column_of_cells(text, 0) }

fn column_of_cells(text: Str, column: Int) -> List<u8> {
  rows = text.lines().filter(line => line.starts_with("|"))
  rows.last_items(8).flat_map(row => List.filled_by(8, x => row[1 + 3 * x + column]))
}
