// The size of a display, and how its memory is laid out.
//
// A row is a band eight pixels high, with one byte for each column. Bit 0 is the top pixel. Rows
// follow each other from the top, so the byte of a row and a column is at row * width + column.

// A display command has one byte for a column and one for a row, which sets these limits.
pub type Width = Int where 1 <= it <= 256
pub type RowCount = Int where 1 <= it <= 256

// The common 128 by 64 display is Panel { width: 128, rows: 8 }.
pub data Panel { width: Width, rows: RowCount }

// The height in pixels.
pub fn Panel.height(self) -> Int { @rows * 8 }

// The number of bytes in the display's memory.
pub fn Panel.size(self) -> Size { @width * @rows }
