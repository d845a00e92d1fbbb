// Ignores a click that strays. The first click of two can remove a card, bring one up or close the
// guide, and the second would then land on something that nobody had seen. So a run of clicks keeps
// to the layer where it began. A press on any other takes no focus, clicks no button, and starts no
// gesture on the canvas.
//
// Stet itself drops the second click when one control has taken another's place, which is why the
// lone card in gauges/cards.stet has a key. But the canvas and the guide's backdrop aren't
// controls.
import browser

// A press goes on with a run if it's this soon and this near, in milliseconds and pixels.
const repeat_time = 500.0
const repeat_distance = 30.0

// Where and when a pointer went down or up.
data Contact { layer: Text, x: F64, y: F64, time: F64 }

// The latest run of clicks. Its `last_lift` is counted as on the layer where it began.
type Run { last_lift: Contact? = none, is_straying: Bool = false, clicked_layer: Text = "" }

fn Run.press(edit self, press: Contact) {
  @is_straying = @last_lift is some(lift)
    and press.time - lift.time <= repeat_time
    and (press.x - lift.x).hypot(press.y - lift.y) <= repeat_distance
    and press.layer != lift.layer
}

fn Run.lift(edit self, take lift: Contact) {
  if @is_straying and @last_lift is some(last) { lift.layer = last.layer }
  @last_lift = lift
}

// Returns whether to let a click through. `count` is the browser's count of clicks in a row, or 0
// for a key. That goes on for longer than `repeat_time` if the mouse is set so, and by then the
// lift has begun a new run. So such a click is held to the layer of the last one that was let
// through.
fn Run.click(edit self, layer: Str, count: Int) -> Bool {
  was_straying = replace(edit @is_straying, false)
  if (count > 0 and was_straying) or (count > 1 and layer != @clicked_layer) { return false }
  @clicked_layer = layer
  true
}

var run = Run {}

// This goes around the canvas and all that lies over it.
pub view IgnoreStrays(children: view()) {
  <div
    role="presentation"
    on.mount={screen_clicks(element)}
    on.pointerdown={if not is_on_canvas(event) { _ = admit(event) }}
    on.pointerup={@run.lift(contact_of(event))}
  >
    children()
  </div>
}

// Judges a press, and returns whether to act on it. The canvas acts before the view above would
// hear of a press, so it calls this itself.
pub fn admit(press: PointerEvent) -> Bool {
  @run.press(contact_of(press))
  not @run.is_straying
}

// These listeners come before any button's handler. The first keeps a stray from taking the focus.
fn screen_clicks(page: HTMLElement) {
  page.on_mousedown(event => if @run.is_straying { event.prevent_default() }, capture: true)
  page.on_click(
    event => if not @run.click(layer_of(event), event.detail) { event.stop_propagation() },
    capture: true,
  )
}

fn is_on_canvas(event: PointerEvent) -> Bool {
  browser.event_of(event.handle)?.target_element?.closest("canvas") is not none
}

fn contact_of(event: PointerEvent) -> Contact {
  layer = layer_of(browser.event_of(event.handle))
  Contact { layer, x: event.client_x, y: event.client_y, time: event.time_stamp }
}

// Each card is a layer, and so is the guide. The tabs stay put as the cards change, so they're
// another. All the rest of the page is the layer with no name.
fn layer_of(event: Event?) -> Text {
  event?.target_element?.closest("[role=tablist], .gauge, dialog")?.get_attribute("aria-label")
    else ""
}
