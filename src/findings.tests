test "findings are what plain sets would hold" (steps: List<(u8, Bool, Bool?)>) {
  var findings = Findings<Bool, Bool>(), asked = Set<(u16, Bool)>()
  var answered = Set<(u16, Bool, Bool)>(), effort = Effort(0)
  for (place, question, answer) in steps {
    address = u16(place % 16) * 32 -% u16(place / 128)
    if answer is some(found) {
      is_new = asked.has((address, question)) and answered.add((address, question, found))
      expect findings.add(address, question, found, edit effort) == is_new
    } else {
      expect findings.ask(address, question, edit effort) == asked.add((address, question))
    }

    expect findings.questions(address, edit effort).sorted()
      == [false, true].filter(q => asked.has((address, q)))
    expect findings.answers(address, question, edit effort).sorted()
      == [false, true].filter(found => answered.has((address, question, found)))
  }
}
