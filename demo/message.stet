// README.md's example of a message that's filled in and hinted.

import aloud { Hint, Reader, Span, Way }

// Adds a field to a message, with a hint that covers it.
fn fill(edit message: Text, edit hints: List<Hint>, field: Str, way: Way) {
  start = message.size
  message.add(field)
  hints.push(Hint { span: Span { start, end: message.size }, way })
}

fn main() {
  var message = "Your visit is ", hints = List<Hint>()
  fill(edit message, edit hints, "3/15", :date(:month_first))
  message.add(", and costs $40. In an emergency, call ")
  fill(edit message, edit hints, "911", :characters)
  message.add(".")

  // Your visit is March fifteenth, and costs forty dollars. In an emergency, call nine one one.
  Console.print(Reader.new().read_with_hints(message, hints).text)
}
