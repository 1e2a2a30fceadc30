test "input is received in order, however it's fed" (chunks: List<(List<u8>, u8)>) {
  var serial = Serial {}, unread = List<u8>()
  for (bytes, reads) in chunks {
    serial.feed(bytes)
    unread.extend(bytes)
    for _ in 0..reads % 8 {
      expect serial.receive() == unread.first()
      if not unread.is_empty() { unread.remove(0) }
    }
  }
}
