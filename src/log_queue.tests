type Step = plain | vital | written | given_up

// Writes the first line that's waiting, if there is one.
fn Lines.write_to(edit self, edit log: List<Text>) {
  if @first() is some(text) {
    log.push(text)
    @remove_first()
  }
}

test "every line is written in order or counted, every vital one is written, and few wait" (
  steps: List<Step>,
) {
  var lines = Lines { room: 20 }, log = List<Text>()
  for number, step in steps {
    match step {
      :plain | :vital => {
        lines.add(Line { text: "{step.name} {number.zero_pad(4)}", is_vital: step == :vital })
      }
      :written => lines.write_to(edit log)
      :given_up => lines.drop_all_but_vital()
    }

    expect lines.waiting.count(line => not line.is_vital) <= 2
  }

  while not lines.is_empty() { lines.write_to(edit log) }

  expect lines.room == 20
  numbers = log.filter_map(text => text[6..].to_int())
  dropped = log.filter_map(text => text.words().get(2)?.to_int()).sum()
  expect numbers.is_sorted() and Set.of(numbers).size == numbers.size
  expect numbers.size + dropped == steps.count(step => step is :plain | :vital)
  for number, step in steps { expect step != :vital or numbers.has(number) }
}

test "one gap gets one line" {
  var lines = Lines { room: 2 }, log = List<Text>()
  for text in ["a", "b", "c"] { lines.add(Line { text, is_vital: false }) }
  lines.write_to(edit log)
  lines.add(Line { text: "d", is_vital: false })
  while not lines.is_empty() { lines.write_to(edit log) }
  expect log == ["a", "b", "log: dropped 2 lines that couldn't be written in time\n"]
}
