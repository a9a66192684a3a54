// Which of its style each new bag is, as in "Padma tote 2".
part of workshop

// A style's new bags take the numbers that its recorded ones haven't. So cutting the second bag
// doesn't rename the first, and a printed sheet stays true.
pub fn Workshop.next_numbers(self, style: Style) -> List<Int> {
  var used = Set<Int>()
  for record in @records {
    if record.order == @order.number and @is_numbered_with(record.style, style) {
      used.add(record.number)
    }
  }

  wanted = @left_to_begin(style.id)
  var numbers = List<Int>(), number = 1
  while numbers.size < wanted {
    if not used.has(number) { numbers.push(number) }
    number += 1
  }

  numbers
}

// A recorded bag keeps its style's name, even once another style has been given that name.
fn Workshop.is_numbered_with(self, recorded: Style, style: Style) -> Bool {
  recorded.id == style.id
    or (not @styles.any(it => it.id == recorded.id and it.name == recorded.name)
      and as_read(recorded.name) == as_read(style.name))
}
