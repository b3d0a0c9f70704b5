// A way down from the slab, for the searches that add one pass at a time and never wait.

import ./job { Job, Thickness }
import ./pass { Pass, Stock }

// The thickness after each pass so far, and the steel as they leave it.
pub data Descent { exits: List<Thickness>, stock: Stock }

pub fn Descent.at_slab(job: Job) -> Descent { Descent { exits: [], stock: pass.slab_stock(job) } }

pub fn Descent.with_pass(self, job: Job, next: Pass) -> Descent {
  Descent { exits: @exits + [next.exit_mm], stock: next.next_stock(job) }
}
