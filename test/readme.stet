// Runs each example in the README, and checks that it prints what the block after it shows.
import exec
import io
import ./support/checks { confirm }

// One example has to show what it costs to leave codes free, for 10,000 titles of 40 letters from
// A, C, G and T.
const cost_of_free_codes = """
  the whole table: 104956 bytes
  without codes 240 to 254: 123754 bytes
  without codes 220 to 234: 108411 bytes

  """

fn main() {
  readme = io.read_text("README.md")
  outputs = readme.split_text("```stet\n").list()[1..].map(rest => checked_output(rest))
  confirm(outputs.has(cost_of_free_codes), "an example measures the cost of leaving codes free")
}

// Runs the example that `text` starts with, and returns what it prints.
fn checked_output(text: Str) -> Text {
  (program, after) = text.cut_text("```\n")
  io.make_folders("tmp")
  io.save("tmp/readme_example.stet", program.replace("auction/titlepack", "titlepack"))
  output = exec.output("stet run tmp/readme_example.stet")
  Console.print(output)
  confirm((after else "").starts_with("```\n{output}```\n"), "the README shows that output")
  output
}
