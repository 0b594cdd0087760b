// A short text for each roof, such as its name. There are many, so they're kept joined.

pub type Labels { joined: Text, ends: List<Size> }

pub fn Labels.new(capacity: Size = 0) -> Labels {
  var ends = List<Size>()
  ends.reserve_exact(capacity)
  Labels { joined: "", ends }
}

pub inline fn Labels.push(edit self, label: Str) {
  @joined.add(label)
  @ends.push(@joined.size)
}

pub fn Labels.extend(edit self, more: Labels) {
  for end in more.ends { @ends.push(@joined.size + end) }
  @joined.add(more.joined)
}

pub fn Labels.count(self) -> Size { @ends.size }

pub fn Labels.at(self, roof: Size) -> Str {
  @joined[if roof == 0 { 0 } else { @ends[roof - 1] }..@ends[roof]]
}

test "labels read back, whether they were pushed or came from another list" (
  first: List<Text>,
  second: List<Text>,
) {
  var labels = Labels(), more = Labels()
  for label in first { labels.push(label) }
  for label in second { more.push(label) }
  labels.extend(more)
  for roof, label in first + second { expect labels.at(roof) == label }
}
