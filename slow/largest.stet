// The launch of test/launch.stet, with the most pieces and the largest piece that the server
// allows. It takes a few minutes. Run it in an empty folder, with PROGRAM and PORT set.
import ../test/support/whole_launch

fn main() {
  whole_launch.run(whole_launch.Sizes { pieces: 49_998, largest_piece: 1 << 30, phones: 2 })
}
