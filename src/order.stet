// Byte orders, and what swaps do to them.
//
// Ported code has to work on both kinds of machine, so "host" isn't another name for big-endian or
// little-endian. An order says on which kinds of machine a value's bytes are back to front. A swap
// reverses the bytes on some kinds of machine, so an order describes a swap too: the order that it
// gives to a value in host order. `ntohs` is `big`, `bswap16` is `reversed` and a copy is `host`.

pub table Order | description: Str | backward_on: Str {
  host          | "in host order"  | "no machine"
  big           | "big-endian"     | "little-endian machines"
  little        | "little-endian"  | "big-endian machines"
  reversed      | "byte-reversed"  | "every machine"
}

pub type Machine = little_endian | big_endian

pub table is_backward(order: Order, machine: Machine) -> Bool {
  :reversed | _              => true
  :big      | :little_endian => true
  :little   | :big_endian    => true
  _         | _              => false
}

// Returns the order of a value after a swap. Every swap undoes itself, so this also gives the order
// before a swap, and the swap that leads from one order to another.
pub fn Order.swapped(self, swap: Order) -> Order {
  claim every machine: Machine {
    is_backward(result, machine) == (is_backward(self, machine) != is_backward(swap, machine))
  }

  Order.all[Int(self) ^ Int(swap)]
}

pub proof fn a_swap_leads_between_any_two_orders(from: Order, to: Order) {
  claim from.swapped(from.swapped(to)) == to
}

// The bits that a machine sees when it loads a number that's stored in this order.
spec fn as_loaded(number: u32, order: Order, machine: Machine) -> u32 {
  if is_backward(order, machine) { number.swap_bytes() } else { number }
}

// Ties the four orders to real bytes.
pub proof fn orders_follow_the_bytes(number: u32, order: Order, swap: Order, machine: Machine) {
  claim as_loaded(as_loaded(number, order, machine), swap, machine)
    == as_loaded(number, order.swapped(swap), machine)

  // Zero is the same in every order, and equality survives a change of order.
  claim (as_loaded(number, order, machine) == 0) == (number == 0)
  claim every other: u32 {
    (as_loaded(number, order, machine) == as_loaded(other, order, machine)) == (number == other)
  }
}

// A width in bits.
pub type Width = u8 where it == 8 or it == 16 or it == 32 or it == 64

// A swap function of the input language. `input` is the order that its name says it takes.
pub data Swap { effect: Order, width: Width, input: Order? }

pub fn Swap.is_to_host(self) -> Bool { @input == @effect }

// Returns the usual name of the function that turns one order into another.
pub fn swap_name(from: Order, to: Order, width: Width) -> Text {
  require from != to

  prefix = if from.swapped(to) == :big { "be" } else { "le" }
  if from.swapped(to) == :reversed {
    "bswap{width}"
  } else if from == :host {
    "hto{prefix}{width}"
  } else {
    "{prefix}{width}toh"
  }
}

pub const swaps: Map<Text, Swap> = all_swaps()

fn all_swaps() -> Map<Text, Swap> {
  var named = Map<Text, Swap>()
  widths: [Width; 3] = [16, 32, 64]
  for width in widths {
    named[swap_name(:host, :reversed, width)] = Swap { effect: :reversed, width, input: none }
    for effect in [Order.big, :little] {
      named[swap_name(:host, effect, width)] = Swap { effect, width, input: :host }
      named[swap_name(effect, :host, width)] = Swap { effect, width, input: effect }
    }
  }

  named["htons"] = Swap { effect: :big, width: 16, input: :host }
  named["htonl"] = Swap { effect: :big, width: 32, input: :host }
  named["ntohs"] = Swap { effect: :big, width: 16, input: :big }
  named["ntohl"] = Swap { effect: :big, width: 32, input: :big }
  named
}
