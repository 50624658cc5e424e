// Start and Finish can't be undone, and they rearrange the lineup, so a second press could land on
// any of its controls. The lineup is therefore held still until the editor has had time to look.

// This is a little over two seconds, since a tap counts when the finger is lifted.
const time_to_look = 2.3s

var is_waiting = false

pub live is_on = @is_waiting or look.running

// A refusal is held after too, since it can put another story's Start in the same place.
pub fn around<E>(press: fn() fails E) {
  @is_waiting = true
  on_exit(() => {
    @is_waiting = false
    look()
  })

  await press()
}

action look() {
  restart if running

  await sleep(time_to_look)
}
