// Each lean that some signals set, on a slider that starts at 50 and ends up free.
fn leans_set(signals: [Signal]) -> List<Lean> {
  var finger = Finger.away, leans = List<Lean>()
  for signal in signals {
    (after, lean) = next(finger, signal, leans.last() else 50)
    finger = after
    if lean is some(set) { leans.push(set) }
  }

  expect finger is :away
  leans
}

// A finger comes down near the left end.
const land: List<Signal> = [:pointer_down, :touch_started, :thumb_moved(5)]
const drag: List<Signal> = [:touch_moved, :thumb_moved(20), :touch_moved, :thumb_moved(30)]
const lift: List<Signal> = [:pointer_up, :last_touch_ended]

test "the keys and the mouse set the lean at once" {
  expect leans_set([:thumb_moved(51), :pointer_down, :thumb_moved(5), :pointer_up]) == [51, 5]
}

test "a tap sets the lean when it lifts, and a drag sets it as it goes" {
  expect leans_set(land + lift) == [5]
  expect leans_set(land + [:touch_canceled]) == []
  expect leans_set(land + drag + lift) == [20, 30]
}

test "a scroll sets no lean, and takes back a drag that it began with" {
  scroll: List<Signal> = [:pointer_canceled, :touch_moved, :thumb_moved(90), :last_touch_ended]
  expect leans_set(land + scroll) == []
  expect leans_set(land + [:touch_moved] + scroll) == []
  expect leans_set(land + drag + scroll) == [20, 30, 50]
}

test "a finger that joins a scroll sets no lean, whatever it does before it ends" (
  signals: List<Signal>,
) {
  during = signals.filter(signal => signal is not :last_touch_ended | :touch_canceled)
  expect leans_set([Signal.touch_started] + during + [:last_touch_ended]) == []
}
