// How to lay out a program whose server runs beside the sequencer. README.md shows this function.

import net { Signal }
import shutdown { Sequencer }
import tasks

// Serves until a signal comes or the server fails, and then drains. Returns the exit code.
pub fn serve_and_drain<E: Shown>(
  grace: Duration,
  register: scope fn(edit Sequencer) fails E,
  serve: concurrent fn() fails E,
) -> u8 fails E {
  server_failed = tasks.Notify.new()
  shutdown.scope((edit hooks) => {
    register(edit hooks)

    // A watch also notices a failure that comes before the wait has begun.
    (is_clean, is_server_ok) = server_failed.watch(
      watch => tasks.all(
        () => {
          _ = tasks.race(() => watch.wait(), () => Signal.wait_for_term())
          report = hooks.drain(grace)
          Console.print("{report}")
          report.is_clean()
        },
        () => {
          // If the failure reached `tasks.all`, it would cancel the drain.
          serve() catch failure {
            Log.line("the server failed: {failure}")
            server_failed.wake_all()
            return false
          }

          true
        },
      )
    )

    if is_clean and is_server_ok { 0 } else { 1 }
  })
}
