// Tests how much memory the calls take, which no claim says anything about.
import runtime
import tasks
import ./bench/made_up
import ./titlepack { Table }

// The bytes of the heap that it takes to keep what `make` returns, with any spare capacity.
fn memory_to_keep<T, E: Copy>(make: concurrent fn() -> List<T> fails E) -> Int {
  // Memory is only counted exactly under a limit.
  tasks.isolated(limits: tasks.Limits { memory: 1 << 30 }, () => {
    before = memory_left()
    kept = make()
    (before - memory_left(), kept.size)
  }).0
}

fn memory_left() -> Int {
  runtime.read(:memory_left) else panic("there's a limit on memory")
}

test "lot titles take less memory to keep once they're encoded" {
  set_time_limit(120s)
  texts = made_up.titles(300, 1)
  trained = Table.train(texts[..200].map(text => text.bytes))
  unseen = texts[200..]
  expect memory_to_keep(() => unseen.map(text => trained.encode(text)))
    < memory_to_keep(() => unseen.map(text => copy text.bytes))
}
