import ./fixtures { symbols_of }

// Returns how much output is settled after each byte, and then all of the output.
fn run(symbols: [Str], title: Str) -> (List<Int>, List<u8>) {
  machine = Machine.new(symbols_of(symbols))
  var room = List.filled(2 * title.size + max_output, u8(0)), at = Cursor {}, ends = List<Int>()
  for byte in title.bytes {
    at = machine.read(at, byte, edit room)
    ends.push(at.end)
  }

  room.truncate(machine.finish(at, edit room))
  (ends, room)
}

test "a step is settled by the first byte that can't make it longer" {
  expect run(["oak", "oaken", "e"], "oakel") == ([0, 0, 0, 0, 2], [0, 2, 255, 'l'])
}

test "the rest of a symbol that broke off can start another" {
  expect run(["abcd", "bcx", "a"], "abcx") == ([0, 0, 0, 1], [2, 1])
  expect run(["abcde", "bcy", "cdx"], "abcdx") == ([0, 0, 0, 0, 4], [255, 'a', 255, 'b', 2])
}

test "the table with the most states fits" {
  set_time_limit(120s)
  machine = Machine.new(List.filled_by(255, code => concat([[u8(code)], "1234567"])))
  expect machine.state_count == 1 + 256 + 7 * 255
}
