test "swaps have the meanings that they have in C" {
  expect swaps.size == 19
  expect swaps.get("be32toh") == Swap { effect: :big, width: 32, input: :big }
  expect swaps.get("htole64") == Swap { effect: :little, width: 64, input: :host }
  expect swaps.get("bswap16") == Swap { effect: :reversed, width: 16, input: none }
  expect swaps.get("ntohs") == swaps.get("be16toh") and swaps.get("ntohl") == swaps.get("be32toh")
  expect swaps.get("htons") == swaps.get("htobe16") and swaps.get("htonl") == swaps.get("htobe32")
}

test "the swap that's named for two orders leads from one to the other" {
  from = each(Order.all)
  to = each(Order.all)
  width: Width = each(16, 32, 64)
  if from != to {
    swap = try swaps.get(swap_name(from, to, width))
    expect from.swapped(swap.effect) == to and swap.width == width
  }
}

test "an unconditional swap of a big-endian value is only right on one kind of machine" {
  result = Order.big.swapped(:reversed)
  expect not is_backward(result, :little_endian) and is_backward(result, :big_endian)
}
