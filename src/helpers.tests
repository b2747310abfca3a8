import io
import ./rows { Table }

// The test has to provide a fake disk.
pub fn table_of(bytes: [u8], piece_bytes: Size = 1000) -> Table {
  io.save("in.csv", bytes)
  Table.new(io.reader("in.csv"), piece_bytes)
}
