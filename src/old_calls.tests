// Compares two servers that get the same requests, after only one has heard of some old calls.
import ./drawn { Batch, Setup, ask }
import ./logbook { Entry }
import ./report { TraceBytes }
import ./server { Server }

// A batch's sender goes through its `habits` over and over, one in each round.
type Habit = idle | silent | busy
data Sender { batch: Batch, habits: List<Habit> } where not habits.is_empty()
type Senders = List<Sender> where it.size <= 4

test "calls that are more than six rounds old change no rate or limit" (
  setup: Setup,
  senders: Senders,
  old_trace_bytes: TraceBytes,
) {
  var with_past = Server(setup.config()), without = Server(setup.config())
  for sender in senders {
    calls = sender.batch.entries(1).map(entry => Entry { ..entry, trace_bytes: old_trace_bytes })
    _ = ask(edit with_past, 1, sender.batch.verb, calls)
  }

  for round in 2..=10 {
    for sender in senders {
      habit = sender.habits[round % sender.habits.size]
      if habit is :silent { continue }
      entries = sender.batch.entries(round, is_idle: habit is :idle)
      told = ask(edit with_past, round, sender.batch.verb, entries)
      told_without = ask(edit without, round, sender.batch.verb, entries)
      if round >= 8 { expect told == told_without }
    }
  }
}
