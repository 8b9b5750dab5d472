// How to lay out a program whose server runs beside the sequencer. README.md shows this function.

import net { Signal }
import shutdown { Sequencer }
import tasks

pub fn serve_and_drain<E: Shown>(
  grace: Duration,
  register: scope fn(edit Sequencer) fails E,
  serve: concurrent fn() fails E,
) -> u8 fails E {
  (report, _) = tasks.all(
    () => shutdown.scope((edit hooks) => {
      register(edit hooks)
      _ = Signal.wait_for_term()
      hooks.drain(grace)
    }),
    serve,
  )

  Console.print("{report}")
  if report.is_clean() { 0 } else { 1 }
}
