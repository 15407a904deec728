// Some controls scroll the page, and have the class "scrolls-page". A quick second tap on one may
// land on something else.
import browser

const time_allowed = 2s
const reach = 40.0

// In pixels from the top left corner of what can be seen, which a pinch may have zoomed in on.
type ScreenPoint { x: F64, y: F64 }

type Place { control: Element, top_left: ScreenPoint, bottom_right: ScreenPoint }

// A tap on such a control, and where everything was at the time.
type FirstTap {
  time: MonotonicTime,
  control: Element,
  point: ScreenPoint,
  page_top: F64,
  places: List<Place>,
}

var first_taps: List<FirstTap> = []

// It has to hear of a tap before the control does. The selector matches every control on the page.
pub fn notice(control: Element, press: MouseEvent, selector: Str) {
  if not control.matches(".scrolls-page") { return }
  @first_taps.push(FirstTap {
    time: Clock.monotonic(),
    control,
    point: on_screen(press.client_x, press.client_y),
    page_top: viewport().page_top,
    places: document.query_selector_all(selector).map(other => place_of(other)),
  })
}

// Whether a press here is a second tap that the page has scrolled something else under.
pub fn is_misled(control: Element?, press: MouseEvent) -> Bool {
  now = Clock.monotonic()
  @first_taps.retain(first => now - first.time <= time_allowed)
  if @first_taps.is_empty() or @first_taps.any(first => first.control == control) { return false }
  point = on_screen(press.client_x, press.client_y)
  @first_taps.any(
    first => (point.x - first.point.x).hypot(point.y - first.point.y) <= reach
      and viewport().page_top != first.page_top
      and first.was_elsewhere(control, point)
  )
}

// A control that has appeared since wasn't scrolled here, unless it's part of a board that was.
fn FirstTap.was_elsewhere(self, control: Element?, point: ScreenPoint) -> Bool {
  pressed = control else return true
  place = @places.first_where(it => it.control == pressed) else return pressed.matches(".field *")
  not place.was_under(point)
}

// A browser gives a finger's near miss to the closest control, so one that hasn't moved counts too.
fn Place.was_under(self, point: ScreenPoint) -> Bool {
  (@top_left.x <= point.x <= @bottom_right.x and @top_left.y <= point.y <= @bottom_right.y)
    or place_of(@control) == self
}

fn place_of(control: Element) -> Place {
  box = control.get_bounding_client_rect()
  Place {
    control,
    top_left: on_screen(box.left, box.top),
    bottom_right: on_screen(box.right, box.bottom),
  }
}

fn on_screen(client_x: F64, client_y: F64) -> ScreenPoint {
  seen = viewport()
  ScreenPoint {
    x: (client_x - seen.offset_left) * seen.scale,
    y: (client_y - seen.offset_top) * seen.scale,
  }
}

fn viewport() -> VisualViewport {
  window.visual_viewport else panic("a page that's being used is on show")
}
