// Types into the built program, and checks what it draws.
//
// Keep this to starting, a key or two and quitting. Test whole screens with a ui.Session.
import ./driver { Driver }

const backyard: Str = embed "../examples/backyard.txt"

fn main() {
  var program = Driver(backyard)
  program.wait_for("▏00:00")
  program.quit()
}
