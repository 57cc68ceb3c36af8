// Takes the built server through a whole launch, over real sockets and with a kill in the middle.
// It runs in an empty folder, with the program's path in PROGRAM and a free port in PORT.
import ./support/whole_launch

fn main() {
  whole_launch.run(whole_launch.Sizes { pieces: 500, largest_piece: 32 << 20, phones: 8 })
}
