# A packet header that's only partly marked, and routines with three mistakes.
record Packet {
  length: be16
  sequence: be32
  port: u16
  hops: u8
}

routine send(port: be16)

routine payload_size(p: Packet) -> u16 {
  length = p.length
  if length == 0 { return 0 }
  return length - 8
}

routine from_wire(raw: u16) -> u16 {
  return ntohs(raw)
}

routine reply(request: Packet, response: Packet) {
  response.port = request.port
  response.sequence = htonl(ntohs(request.sequence) + 1)
  port = from_wire(request.port)
  if ntohs(port) < 1024 { send(request.port) }
}
