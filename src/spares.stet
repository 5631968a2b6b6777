// Working space that the cores hand back when they've finished a block, so that it's made only
// once.

import ./desk { Desk }
import ./sheet { Sheet }

// A core gets its own desk and input back, since those are still in its cache.
pub type Cupboard { desks: List<Desk>, inputs: List<Sheet>, outputs: List<Sheet> = [] }

pub locked port Spares = Cupboard { swap_desk, swap_input, take_output, return_output }

pub fn Cupboard.new(core_count: Size) -> Cupboard {
  Cupboard { desks: List.filled(core_count, Desk()), inputs: List.filled(core_count, Sheet {}) }
}

pub fn Cupboard.swap_desk(edit self, core: Int, take given: Desk) -> Desk {
  replace(edit @desks[core], given)
}

pub fn Cupboard.swap_input(edit self, core: Int, take given: Sheet) -> Sheet {
  replace(edit @inputs[core], given)
}

pub fn Cupboard.take_output(edit self) -> Sheet { @outputs.pop() else Sheet {} }

pub fn Cupboard.return_output(edit self, take used: Sheet) {
  used.size = 0
  @outputs.push(used)
}
