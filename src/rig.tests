// What a test needs to compare the bounds on a fridge's plates with the plain solver.
import ./balance { Outcome }
import ./bounder { Bounder }
import ./bounds { PlateBounds }
import ./family { Family }
import ./fridge { Fridge }
import ./plain
import ./plans { Plan, Plans }
import ./tables { Tables }

pub data Rig { fridge: Fridge, plans: Plans, tables: Tables, bounder: Bounder }

pub fn Rig.new(take fridge: Fridge) -> Rig {
  (plans, tables) = (Plans(fridge), Tables(fridge))
  Rig { bounder: Bounder(fridge, tables, plans), fridge, plans, tables }
}

pub fn Rig.solve(self, plan: Plan, max_sweeps: Size = 1000) -> Outcome {
  plain.solve(@tables, plan, @fridge.lines(), max_sweeps)
}

// Begins with the whole curves, and narrows them in this many passes down the stack.
pub fn Rig.bounds(self, family: Family, passes: Int) -> List<PlateBounds> {
  var plates = @bounder.whole_curves(@tables, family)
  @narrow(family, edit plates, passes)
  plates
}

pub fn Rig.narrow(self, family: Family, edit plates: [PlateBounds], passes: Int) {
  for _ in 0..passes { @bounder.narrow(@tables, family, 0, edit plates) }
}
