// Limits the work of one search. It counts steps, so every machine refuses the same questions.
import ./source { Mistake }

pub const max_steps = 250_000_000

// A step of a path takes about ten bytes. Other things count as the steps that would fit in their
// memory, so that one limit suits long paths, short paths and wide families alike.
pub const stop_cost = 60  // a stop on a repetition's course, with the lists that it's in
pub const part_cost = 20  // each time that a part of an expression is worked out
pub const list_cost = 10  // a path or another list, on top of what's in it
pub const entry_cost = 2  // a person in a list or a set

pub type Budget { limit: Int, pub readonly spent: Int }

pub fn Budget.new(limit: Int) -> Budget { Budget { limit, spent: 0 } }

// Call this before doing the work. Fails with a Mistake if that would pass the limit.
pub fn Budget.spend(edit self, steps: Size) {
  claim fails == (old @spent + steps > @limit)

  if @spent + steps > @limit {
    fail Mistake {
      message: "the question needs too many paths (the limit is {@limit.with_commas()} steps)",
    }
  }

  @spent += steps
}
