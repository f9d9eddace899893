import json
import ./fixtures { skilled, small_office, spouses }
import ./office { Office, Refusal }

test "a queue's name has to draw something, in any script" {
  var office = small_office()
  for name in ["", " ", "\u{200e}", "\u{ad} \u{202a}", "\u{3164}", "\u{1}", "\u{2800}"] {
    expect office.add_queue(name) fails Refusal.bad_name
    expect office.rename_queue(spouses, name) fails Refusal.bad_name
  }

  for name in ["4", "*", "\u{2801}", "配偶", "\u{200f}أزواج", "SPOUSES"] {
    expect office.rename_queue(spouses, name) succeeds
  }
}

type Gap = space | no_break | thin | tab
type Mark = left_to_right | soft_hyphen | zero_width | blank_braille

// A page draws any run of gaps as one space, and draws no mark at all.
fn respelled(gap: Gap, more_gaps: [Gap], marks: [Mark]) -> Text {
  spaces = ([gap] + more_gaps).map(each_gap => match each_gap {
    :space => " "
    :no_break => "\u{a0}"
    :thin => "\u{202f}"
    :tab => "\t"
  })

  unseen = marks
    .map(mark => match mark {
      :left_to_right => "\u{200e}"
      :soft_hyphen => "\u{ad}"
      :zero_width => "\u{200b}"
      :blank_braille => "\u{2800}"
    })
    .join("")
  "{unseen}f2a{spaces.join(unseen)}Mex{unseen}ico{unseen}"
}

test "a name is its queue's however it's spaced or marked, and no other queue may take it" (
  gap: Gap,
  more_gaps: List<Gap>,
  marks: List<Mark>,
) {
  var office = small_office()
  office.rename_queue(skilled, "F2A Mexico")
  name = respelled(gap, more_gaps, marks)
  expect office.queue_named(name) == skilled
  expect office.add_queue(name) fails Refusal.bad_name
  expect office.rename_queue(spouses, name) fails Refusal.bad_name

  office.rename_queue(skilled, name)
  expect office.queue_named("F2A Mexico") == skilled
  for other in ["F2AMexico", "F2 A Mexico", "F2A México"] {
    expect office.add_queue(other) succeeds
  }
}

test "a board that was saved with two queues that look alike still loads, and keeps them apart" {
  saved =
    json.encode(small_office()).replace("Spouses", "F2A Mexico").replace("Skilled", "F2A  Mexico")
  var office = json.decode<Office>(saved)
  expect office.queue_named("F2A Mexico") == spouses
    and office.queue_named("F2A  Mexico") == skilled
  expect office.rename_queue(skilled, "F2B Mexico") succeeds
}
