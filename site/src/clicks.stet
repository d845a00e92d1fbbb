// The first click of two can remove a card, bring one up or close the guide, and the second would
// then land on something that nobody had seen. Stet only drops it when one control has taken
// another's place, and the canvas and the guide's backdrop aren't controls. So a run of clicks
// keeps to the layer where it began, and one that strays on to another is ignored.
import browser

// A press goes on with a run if it's this soon and this near, in milliseconds and pixels.
const repeat_time = 500.0
const repeat_distance = 30.0

// Where a run began, and where and when its pointer last lifted.
data Run { layer: Text, x: F64, y: F64, time: F64 }

var run: Run? = none
var is_straying = false
var last_clicked_layer = ""

// Each card is a layer, and so is the guide. The tabs stay put as the cards change, so they're
// another.
fn layer_of(event: Event?) -> Text {
  event?.target_element?.closest("[role=tablist], .gauge, dialog")?.get_attribute("aria-label")
    else ""
}

pub fn is_stray(press: PointerEvent) -> Bool {
  last = @run else return false
  press.time_stamp - last.time <= repeat_time
    and (press.client_x - last.x).hypot(press.client_y - last.y) <= repeat_distance
    and layer_of(browser.event_of(press.handle)) != last.layer
}

pub fn note_press(event: PointerEvent) { @is_straying = is_stray(event) }

pub fn note_lift(event: PointerEvent) {
  layer = if @is_straying and @run is some(last) {
    last.layer
  } else {
    layer_of(browser.event_of(event.handle))
  }

  @run = Run { layer, x: event.client_x, y: event.client_y, time: event.time_stamp }
}

// These listeners come before any button's handler. The first keeps a stray from taking the focus.
pub fn stop_strays(page: HTMLElement) {
  page.on_mousedown(event => if @is_straying { event.prevent_default() }, capture: true)
  page.on_click(event => screen_click(event), capture: true)
}

// The browser counts clicks in a row too, and allows longer between them if the mouse is set so.
// Its count is 0 for a key.
fn screen_click(event: MouseEvent) {
  (was_straying, layer) = (replace(edit @is_straying, false), layer_of(event))
  if (event.detail > 0 and was_straying) or (event.detail > 1 and layer != @last_clicked_layer) {
    event.stop_propagation()
  } else {
    @last_clicked_layer = layer
  }
}
