import ./design { Lean }
import ./designs { design_of }
import ./words { known }

type Partner = on | ox
type Step = slide(Lean) | try_partner(Partner) | open(Partner, Lean) | reset | bring_back

// A draft for "no", whose first shape has this lean.
fn draft(partner: Partner, lean: Lean) -> Design {
  design_of("no", partner.name, [Tuning { lean }])
}

// The tunings that come up as someone goes to a partner and asks for an earlier one many times.
fn tunings_found(take drafts: Drafts, partner: Partner, presses: Int) -> List<Design> {
  drafts.return_to(draft(partner, 50))
  var found: List<Design> = [drafts.current]
  for _ in 0..presses {
    drafts.bring_back_tuning()
    found.push(drafts.current)
  }

  found
}

test "any tuning that was left can be found again" (steps: List<Step>) {
  var drafts = Drafts(draft(:on, 50)), left = List<Design>()
  for step in steps {
    if step is not :slide(_) { left.push(drafts.current) }
    match step {
      // Sliding is the one way to give up a tuning.
      :slide(lean) => {
        left.retain(other => other != drafts.current)
        drafts.tune(0, Tuning { lean })
      }
      :try_partner(partner) => drafts.return_to(draft(partner, 50))
      :open(partner, lean) => drafts.switch_to(draft(partner, lean))
      :reset => drafts.reset()
      :bring_back => drafts.bring_back_tuning()
    }
  }

  found = tunings_found(drafts, :on, steps.size) + tunings_found(drafts, :ox, steps.size)
  for design in left.filter(it => it.is_tuned()) { expect found.has(design) }
}

test "earlier tunings come back from the latest to the oldest, and then round again" {
  var drafts = Drafts(draft(:on, 10))
  drafts.switch_to(draft(:on, 20))
  drafts.switch_to(draft(:ox, 99))
  drafts.switch_to(draft(:on, 30))
  drafts.reset()
  expect tunings_found(drafts, :on, 4).map(it => it.tunings[0].lean) == [50, 30, 20, 10, 30]
}

test "words come back as they were left, even if that was just after a reset" {
  var drafts = Drafts(draft(:on, 10))
  drafts.reset()
  drafts.return_to(draft(:ox, 50))
  expect drafts.last_partner(known("no")) == known("on") and not drafts.has_earlier_tuning()
  drafts.return_to(draft(:on, 50))
  expect drafts.current == draft(:on, 50) and drafts.has_earlier_tuning()
}
