// A button, a key or a finger that's let go anywhere else is never reported to the page.

// Going to another page sends no blur, and the browser may bring this one back just as it was. A
// phone may only say that the page is hidden.
pub fn wait_until_left() {
  await Window.wait_for(["blur", "pagehide", "visibilitychange"])
}
