// A click on any button or card puts the tool down, except on a tool's own button. That one picks
// its tool up or puts it down by itself, so its click must not be heard as any other.

// This goes around the buttons and the cards. It hears a click after the button has acted on it.
pub view PutsToolDown(children: view(), on.put_down) {
  <div role="presentation" on.click={on.put_down()}>children()</div>
}

pub view ToolButton(children: view(), is_in_hand: Bool, on.toggle, ...button) {
  <button
    class="ghost small"
    aria-pressed={is_in_hand}
    on.click={
      event.stop_propagation()  // Otherwise PutsToolDown would put down what it had picked up.
      on.toggle()
    }
    ...
  >
    children()
  </button>
}
