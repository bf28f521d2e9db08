// A button that can be off. A `disabled` one would lose the focus, but this keeps it until it's
// left, and Tab then skips it.
pub view Button(is_off: Bool, on.press, children: view(), ...button) {
  <button
    aria-disabled={is_off}
    tabindex={if is_off { -1 } else { 0 }}
    on.click={if not is_off { on.press() }}
    ...
  >
    children()
  </button>
}
