// Hosts copy README.md's examples, so each is kept in this folder too, where it's run.

const page: [u8] = embed "../README.md"

// Whether README.md has the example as a host would write it, followed by the lines that it prints.
pub fn shows(source: [u8], printed: [Text]) -> Bool {
  code = source.cut_bytes("import deepthreads").1 else return false
  output = "```text\n{printed.join("\n")}\n```"
  page.contains(concat(["```stet\nimport local/deepthreads", code, "```\n", output]))
}
