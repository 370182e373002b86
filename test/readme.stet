// Runs each whole program in the README. One has to show what it costs to leave codes free, for
// 10,000 titles of 40 letters from A, C, G and T.
import exec
import io

const expected = """
  the whole table: 104956 bytes
  without codes 240 to 254: 123754 bytes
  without codes 220 to 234: 108411 bytes

  """

fn main() {
  readme = io.read_text("README.md")
  blocks = readme.split_text("```stet\n").map(rest => rest.cut_text("```").0)
  outputs = blocks[1..].filter(block => block.contains("fn main()")).map(block => output_of(block))
  if not outputs.has(expected) { panic("no example measures the cost of leaving codes free") }
  if not readme.contains(expected) { panic("the README doesn't show what that example prints") }
}

fn output_of(program: Str) -> Text {
  io.make_folders("tmp")
  io.save("tmp/readme_example.stet", program.replace("auction/titlepack", "titlepack"))
  exec.output("stet run tmp/readme_example.stet")
}
