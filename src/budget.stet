// Limits the work of one search. It counts steps, so every machine refuses the same questions.
import ./source { Mistake }

pub const max_steps = 250_000_000

pub type Budget { limit: Int, pub readonly spent: Int }

pub fn Budget.new(limit: Int) -> Budget { Budget { limit, spent: 0 } }

// Call this before doing the work. Fails with a Mistake if that would pass the limit.
pub fn Budget.spend(edit self, steps: Size) {
  claim fails == (old @spent + steps > @limit)

  if @spent + steps > @limit {
    fail Mistake {
      message: "the question needs too many paths (the limit is {@limit.with_commas()} steps)",
    }
  }

  @spent += steps
}
