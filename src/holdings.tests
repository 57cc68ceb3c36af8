import bytes

test "a row that was saved before there were parts keeps its stage and its preloaded bytes" {
  (stage, is_preload, count, preloaded_bytes) = each<(Stage, Bool, PieceSize, PieceSize)>(
    (:sent, true, 0, 0),
    (:sent, false, 0, 0),
    (:held, true, 10, 10),
    (:held, false, 10, 0),
    (:withdrawn, true, 0, 0),
  )
  (phone, digest) = (PhoneId(7), [u8(1); 32])
  var saved = List<u8>()
  bytes.write_row(HoldingV1 { phone, digest, size: 10, stage, is_preload }, edit saved)
  expect bytes.read_row<Holding>(saved)
    == Holding { phone, digest, size: 10, stage, is_preload, sent_end: 10, count, preloaded_bytes }
}
