import ./samples

test "entry points that come one at a time lead to the same code, each instruction once" (
  seed: u64,
) {
  sample = samples.marked_sample(seed, 40)
  program = Program(sample.image, sample.entries, sample.marked)
  var code = CodeMap(program), found = List<Node>()
  for entry in sample.entries { found.append(code.add_entry(entry).nodes) }
  expect found.sorted_by(node => node.address) == program.nodes
}
