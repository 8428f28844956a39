// Divides the plans into families, until the screen is sure of each or it's worth solving.
import parallel
import ./family { Family }
import ./screen { Bounds, Finding, Screen }
import ./study { Study }
import ./verdict { Verdict }

// Every plan reaches a collector once, in a family that's either sure or doubtful.
pub trait Collector {
  // Every plan in `family` is acceptable. Returns a doubt if that isn't all that's wanted of them.
  review(self, screen: Screen, family: Family, bounds: Bounds) -> Finding
  add_sure(edit self, study: Study, family: Family, verdict: Verdict)

  // This may divide the family, but has to leave it as it was.
  add_doubtful(edit self, study: Study, edit family: Family)
  merge(edit self, study: Study, take other: Self)
}

// Solving this many plans takes about as long as dividing them and bounding the parts.
const few_plans = 4

// The cores take portions of the plans, unless there are too few to be worth starting a thread for.
const portion_count = 16
const min_portion = 20_000

pub fn sift<C: Collector + Copy + Owned>(study: Study, empty: C) -> C {
  plans = study.plans
  if plans.count == 0 { return empty }
  var all = Family(plans), portions = List<Family>()
  all.each_small_part(
    plans,
    max(plans.count / portion_count, min_portion),
    part => portions.push(part),
  )
  any_screen = Screen.of(study.fridge, study.tables, study.method.max_sweeps)
  parallel.fold(
    portions.size,
    portion_count,
    empty,
    (edit collector, at) => {
      var portion = copy portions[at]
      if any_screen is some(screen) {
        var stack: List<Bounds> = [screen.bounds(portion)]
        sift_family(study, screen, edit portion, edit stack, 0, edit collector)
      } else {
        collector.add_doubtful(study, edit portion)
      }
    },
    (edit whole, take part) => whole.merge(study, part),
  )
}

// The family's bounds are `stack[depth]`, and those after them are scratch space.
fn sift_family<C: Collector>(
  study: Study,
  screen: Screen,
  edit family: Family,
  edit stack: List<Bounds>,
  depth: Size,
  edit collector: C,
) {
  var finding = screen.judge(family, stack[depth])
  if finding is :sure(:accepted) { finding = collector.review(screen, family, stack[depth]) }
  match finding {
    :sure(verdict) => collector.add_sure(study, family, verdict)
    :doubt(some(choice)) if family.size() > few_plans => {
      if stack.size == depth + 1 { stack.push(stack[depth]) }
      family.each_part(study.plans, choice, (edit part) => {
        screen.narrow(stack[depth], choice, part, edit stack[depth + 1])
        sift_family(study, screen, edit part, edit stack, depth + 1, edit collector)
      })
    }
    :doubt(_) => collector.add_doubtful(study, edit family)
  }
}
