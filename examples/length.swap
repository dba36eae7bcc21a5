record Udp {
  length: be16
}

routine payload_size(udp: Udp) -> u16 {
  length = udp.length
  return length - 8
}
