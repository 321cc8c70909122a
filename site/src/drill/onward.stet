// The button that leads to the next stage. The next stage's button may appear in the same spot, so
// the second half of a double click is ignored.
pub view Onward(on.press, children: view()) {
  <button class="primary" autofocus on.click={if event.click_count <= 1 { on.press() }}>
    children()
  </button>
}
