// What can be seen of the page.
import browser
import page

// The top and the bottom of what can be seen in this box's part of the window, in pixels from the
// window's top. A pinch may have zoomed in, and on a phone Go's bar lies over the bottom.
pub fn limits_at(box: page.Rect) -> (F64, F64) {
  viewport = window.visual_viewport else panic("a page that's being used is on show")
  bottom = viewport.offset_top + viewport.height
  bar = page.rect(".launch") else panic("Go is always drawn")
  is_beside = bar.x >= box.x + box.width
  (viewport.offset_top, if is_beside { bottom } else { min(bottom, bar.y) })
}
