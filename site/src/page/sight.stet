// Scrolls the page so that someone can see what they're working on.
import browser
import page

// This leaves room for a focus ring.
const clearance = 8.0

// Scrolls as little as it can. The style sheet keeps the element out from behind the card.
pub fn bring_into_sight(selector: Str) {
  element = document.query_selector(selector) else return
  element.scroll_into_view(block: :nearest)
  if not page.exists(".toast") or element.closest(".toasts") is not none { return }
  (some(box), some(notices)) = (page.rect(selector), page.rect(".toasts")) else return
  if box.overlaps(notices) {
    window.scroll_by(top: box.y + box.height + clearance - notices.y)
  }
}

// By itself, a browser may show just a corner of the control, or only a field's caret.
pub fn follow_tab(key: KeyEvent) {
  if key.key == "Tab" and not (key.ctrl or key.alt or key.meta) { bring_into_sight(":focus") }
}
