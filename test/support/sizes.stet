// Measures what a catalogue reports and what a value really holds, for the tests and the scripts.
import runtime
import tasks
import titlepack { Catalogue }

// The bytes that a catalogue reports for its lots and its index.
pub fn size_of(catalogue: Catalogue) -> Int { catalogue.stored_size() + catalogue.index_size() }

// The most that a catalogue with these lots may report, however it has been changed.
pub fn size_limit(catalogue: Catalogue) -> Int {
  2 * size_of(Catalogue.from_bytes(catalogue.to_bytes())) + 1_000_000
}

// `held` is the bytes of the heap that it took to keep the value, with any spare capacity.
pub data Measured<T> { held: Int, value: T }

// For an exact count, return a table or a catalogue in a Box. Otherwise the count leaves out its
// fields, and can include some 90 KB of the runtime's own.
pub fn measure<T: Copy + Owned, E: Copy>(make: concurrent fn() -> T fails E) -> Measured<T> {
  counting_memory(() => {
    before = memory_left()
    value = make()
    Measured { held: before - memory_left(), value }
  })
}

// Lets `work` call `memory_left`, since memory is only counted under a limit.
pub fn counting_memory<T: Copy + Owned, E: Copy>(work: concurrent fn() -> T fails E) -> T {
  tasks.isolated(limits: tasks.Limits { memory: 1 << 32 }, work)
}

pub fn memory_left() -> Int {
  runtime.read(:memory_left) else panic("there's a limit on memory")
}
