// What the lowering notes for the advice. No verdict depends on any of it.
import ./graph { NodeId, SwapId }
import ./order { Width }
import ./source { Span }

pub type Hints {
  pub width_events: List<(SwapId, WidthEvent)> = [],
  // These are in the order of the source, and none is inside another.
  pub readonly misfits: List<Misfit> = [],
  // The marked fields that could be declared `inplace`, each with the name of its type.
  pub fixed_fields: Map<NodeId, Span> = Map(),
  // Where fields come back from the routines that both outside code and the input call.
  pub shared_exits: List<NodeId> = [],
}

pub fn Hints.new() -> Hints { Hints {} }

// Something that happens to a variable or an expression whose width depends on a swap.
pub type WidthEvent =
  // These show whether the swap is too narrow.
  | cut  // It holds the result of a swap that's narrower than its operand.
  | narrowed(resized: NodeId)  // A wider value is narrowed to go in it.
  | widened(resized: NodeId)  // It's widened for some use.
  // These show whether the swap is too wide, for a mask or a `~` that it has widened.
  | narrowed_back(resized: NodeId)  // It meets something that it would fit without the swap.
  | used_wide  // It's used at the swap's width, or a wider one.
  // These show what widening the swap, or dropping one that cuts its operand, would disturb.
  | kept  // A variable gets its width from the swap.
  | relied_on(NodeId)  // This value goes between it and something else of the same width.
  | given(NodeId)  // This value is put in a variable that the swap has made narrower.
  // These show what dropping or narrowing the swap would leave no room for.
  | needed_for_value  // A variable's value may need the swap's width.
  | needed_for_carry  // A carry may, or the variable has only numbers to get a width from.
  | required(Requirement)

// Why the input would be refused, or would lose bits for sure, without a swap's width: a variable
// has to have it, or a number wouldn't fit in the width that's left. `can_drop` says that it only
// wouldn't fit a narrower swap.
pub type Requirement = variable | misfit(number: Span, Width, can_drop: Bool)

// A mask or a `~` that's tested against a number that doesn't fit its width.
pub data Misfit { mask: Span, number: Span, width: Width }

pub fn Hints.add_misfit(edit self, misfit: Misfit) {
  while @misfits.last() is some(inner) and inner.mask.start >= misfit.mask.start {
    _ = @misfits.pop()
  }

  @misfits.push(misfit)
}
