// Byte orders, and what swaps do to them.
//
// Ported code has to work on both kinds of machine, so "host" isn't another name for big-endian or
// little-endian. An order says on which kinds of machine a value's bytes are back to front. A swap
// reverses the bytes on some kinds of machine, so an order describes a swap too: the order that it
// gives to a value in host order. `ntohs` is `big`, `bswap16` is `reversed` and a copy is `host`.

pub table Order | description: Str | backward_on: Str {
  host          | "in host order"  | "no machine"
  big           | "big-endian"     | "little-endian machines"
  little        | "little-endian"  | "big-endian machines"
  reversed      | "byte-reversed"  | "every machine"
}

pub type Machine = little_endian | big_endian

pub table is_backward(order: Order, machine: Machine) -> Bool {
  :reversed | _              => true
  :big      | :little_endian => true
  :little   | :big_endian    => true
  _         | _              => false
}

// Returns the order of a value after a swap. Every swap undoes itself, so this also gives the order
// before a swap, and the swap that leads from one order to another.
pub fn Order.swapped(self, swap: Order) -> Order {
  claim every machine: Machine {
    is_backward(result, machine) == (is_backward(self, machine) != is_backward(swap, machine))
  }

  Order.all[Int(self) ^ Int(swap)]
}

pub proof fn a_swap_leads_between_any_two_orders(from: Order, to: Order) {
  claim from.swapped(from.swapped(to)) == to
}

// A real number of each width that has a swap.
pub spec type Number = bits16(u16) | bits32(u32) | bits64(u64)

spec fn is_zero(number: Number) -> Bool { number is :bits16(0) | :bits32(0) | :bits64(0) }

// The bits that a machine sees when it loads a number that's stored in this order.
spec fn as_loaded(number: Number, order: Order, machine: Machine) -> Number {
  if not is_backward(order, machine) { return number }
  match number {
    :bits16(bits) => :bits16(bits.swap_bytes())
    :bits32(bits) => :bits32(bits.swap_bytes())
    :bits64(bits) => :bits64(bits.swap_bytes())
  }
}

// Ties the four orders to real bytes, at 16, 32 and 64 bits.
pub proof fn orders_follow_the_bytes(number: Number, order: Order, swap: Order, machine: Machine) {
  claim as_loaded(as_loaded(number, order, machine), swap, machine)
    == as_loaded(number, order.swapped(swap), machine)

  // Zero is the same in every order, and equality survives a change of order.
  claim is_zero(as_loaded(number, order, machine)) == is_zero(number)
  claim every other: Number {
    (as_loaded(number, order, machine) == as_loaded(other, order, machine)) == (number == other)
  }
}

// Whether the number's bytes read the same both ways, as those of 0xffff do.
pub fn reads_the_same_both_ways(number: u64, width: Width) -> Bool {
  require number.bit_width() <= width

  claim result == match width {
    16 => suits_every_order(:bits16(u16(number)))
    32 => suits_every_order(:bits32(u32(number)))
    64 => suits_every_order(:bits64(number))
    else => true
  }

  number.swap_bytes() >> (64 - width) == number
}

spec fn suits_every_order(number: Number) -> Bool {
  every order: Order, machine: Machine { as_loaded(number, order, machine) == number }
}

// A width in bits.
pub type Width = u8 where it == 8 or it == 16 or it == 32 or it == 64

// A swap function of the input language. `input` is the order that its name says it takes.
pub data Swap { effect: Order, width: Width, input: Order? }

pub fn Swap.is_to_host(self) -> Bool { @input == @effect }

// Returns the usual name of the function that turns one order into another.
pub fn swap_name(from: Order, to: Order, width: Width) -> Text {
  require from != to

  prefix = if from.swapped(to) == :big { "be" } else { "le" }
  if from.swapped(to) == :reversed {
    "bswap{width}"
  } else if from == :host {
    "hto{prefix}{width}"
  } else {
    "{prefix}{width}toh"
  }
}

pub const swaps: Map<Text, Swap> = all_swaps()

fn all_swaps() -> Map<Text, Swap> {
  var named = Map<Text, Swap>()
  widths: [Width; 3] = [16, 32, 64]
  for width in widths {
    named[swap_name(:host, :reversed, width)] = Swap { effect: :reversed, width, input: none }
    for effect in [Order.big, :little] {
      named[swap_name(:host, effect, width)] = Swap { effect, width, input: :host }
      named[swap_name(effect, :host, width)] = Swap { effect, width, input: effect }
    }
  }

  named["htons"] = Swap { effect: :big, width: 16, input: :host }
  named["htonl"] = Swap { effect: :big, width: 32, input: :host }
  named["ntohs"] = Swap { effect: :big, width: 16, input: :big }
  named["ntohl"] = Swap { effect: :big, width: 32, input: :big }
  named
}
