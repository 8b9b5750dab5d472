// A server beside the sequencer, on the real clock. test/failing_server.sh runs this.

import shutdown { Sequencer }
import tasks
import /demo/layout

const closed = tasks.Notify.new()

data Broken {}

fn drain_web(budget: Duration) {
  Console.print("web has {(budget + 50ms).ms() / 100} tenths of a second")
  _ = tasks.sleep(50ms)
  Console.print("web closes the server")
  closed.wake_all()
}

fn register(edit hooks: Sequencer) {
  hooks.register("log", [], _ => {}, is_last: true)
  hooks.register("db", [], _ => {})
  hooks.register("web", ["db"], drain_web)
}

fn serve() {
  _ = tasks.sleep(100ms)
  if Env.args() is ["fail"] { fail Broken {} }
  Console.print("ready")
  Console.print("the server {closed.wait()}")
}

fn main() -> u8 { layout.serve_and_drain(25s, register, serve) }
