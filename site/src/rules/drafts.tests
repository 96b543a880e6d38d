import ./design { Lean }
import ./words { known }

type Partner = on | ox
type Step = slide(Lean) | try_partner(Partner) | open(Partner, Lean) | reset | bring_back

fn design_with(partner: Partner, lean: Lean) -> Design {
  var made = Design.of(known("no"), known(partner.name)) else panic("same length")
  made.tune(0, Tuning { lean })
  made
}

// The tunings that come up as someone goes to a partner and asks for an earlier one many times.
fn tunings_found(take drafts: Drafts, partner: Partner, presses: Int) -> List<Design> {
  drafts.return_to(design_with(partner, 50))
  var found: List<Design> = [drafts.current]
  for _ in 0..presses {
    drafts.bring_back_tuning()
    found.push(drafts.current)
  }

  found
}

test "any tuning that was left can be found again" (steps: List<Step>) {
  var drafts = Drafts(design_with(:on, 50)), left = List<Design>()
  for step in steps {
    if step is not :slide(_) { left.push(drafts.current) }
    match step {
      // Sliding is the one way to give up a tuning.
      :slide(lean) => {
        left.retain(other => other != drafts.current)
        drafts.tune(0, Tuning { lean })
      }
      :try_partner(partner) => drafts.return_to(design_with(partner, 50))
      :open(partner, lean) => drafts.switch_to(design_with(partner, lean))
      :reset => drafts.reset()
      :bring_back => drafts.bring_back_tuning()
    }
  }

  found = tunings_found(drafts, :on, steps.size) + tunings_found(drafts, :ox, steps.size)
  for design in left.filter(it => it.is_tuned()) { expect found.has(design) }
}

test "earlier tunings come back from the latest to the oldest, and then round again" {
  var drafts = Drafts(design_with(:on, 10))
  drafts.switch_to(design_with(:on, 20))
  drafts.switch_to(design_with(:ox, 99))
  drafts.switch_to(design_with(:on, 30))
  drafts.reset()
  expect tunings_found(drafts, :on, 4).map(it => it.tunings[0].lean) == [50, 30, 20, 10, 30]
}

test "words come back as they were left, even if that was just after a reset" {
  var drafts = Drafts(design_with(:on, 10))
  drafts.reset()
  drafts.return_to(design_with(:ox, 50))
  expect drafts.last_partner(known("no")) == known("on") and not drafts.has_earlier_tuning()
  drafts.return_to(design_with(:on, 50))
  expect drafts.current == design_with(:on, 50) and drafts.has_earlier_tuning()
}
