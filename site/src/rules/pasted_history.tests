import ./fixtures { before, day, month, skilled, small_office, spouses, table_of }

fn read_small(text: Str) -> List<Pasted> { read(text, small_office(), month("2027-02")) }

test "columns are matched by name, and blanks leave what's saved alone" {
  var office = small_office()
  office.enter_table(month("2026-12"), table_of([(spouses, :current), (skilled, :current)]))
  pasted =
    read_small("\tskilled\tSpouses\r\n2026-11\tU\t01JAN20\r\nDec 2026\t2015-06-01\t\r\n\t\t\r\n")
  expect pasted.size == 3 and count_changes(pasted, office) == 1

  enter(pasted, edit office)
  expect office.tables.cutoff(month("2026-11"), spouses) == before("2020-01-01")
  expect office.tables.cutoff(month("2026-11"), skilled) == :unavailable
  expect office.tables.cutoff(month("2026-12"), skilled) == before("2015-06-01")
  expect office.tables.cutoff(month("2026-12"), spouses) == :current
}

test "each kind of mistake is named" {
  expect read_small("Month,Spouses") fails Problem.not_a_table
  expect read_small("Month,Cousins\n2026-11,C") fails Problem.unknown_queue("Cousins")
  expect read_small("Month,Spouses,spouses\n2026-11,C,U") fails Problem.repeated("spouses")
  expect read_small("Month,Spouses\n2026-11,C\nNov 2026,U") fails Problem.repeated("Nov 2026")
  expect read_small("Month,Spouses\n2027-03,C") fails Problem.bad_month("2027-03")
  expect read_small("Month,Spouses\n2026-11,C,U") fails Problem.too_many_cells(month("2026-11"))
  expect read_small("Month,Spouses\n2026-11,01DEC26") fails Problem.bad_cutoff(
    month("2026-11"),
    spouses,
    :too_late,
  )
}

test "no text makes it panic" (text: Text) {
  _ = read_small("Month,Spouses\n{text}") catch _ { return }
}

type Cell = blank | current | unavailable | dated(u8)
type Sheet = List<(Cell, Cell)> where 1 <= it.size <= 12

fn cutoff_in(cell: Cell) -> Cutoff? {
  match cell {
    :blank => none
    :current => :current
    :unavailable => :unavailable
    :dated(days) => :before(try day("2020-01-01").plus_days(days))
  }
}

fn text_of(cell: Cell) -> Text { cutoff_in(cell).map(bulletin_text.write) else "" }

test "every cell is read into its own month and queue" (sheet: Sheet, is_tabbed: Bool) {
  // The columns are in the other order from the office's queues.
  var text = "Month,Skilled,Spouses\n", expected = List<Pasted>()
  for i, (first, second) in sheet {
    name = "2026-{(12 - i).zero_pad(2)}"
    text.add("{name},{text_of(first)},{text_of(second)}\n")
    for (queue, cell) in [(skilled, first), (spouses, second)] {
      expected.push(Pasted { month: month(name), queue, cutoff: cutoff_in(cell) else continue })
    }
  }

  expect read_small(if is_tabbed { text.replace(",", "\t") } else { text }) == expected
}

test "however the top row begins, no cutoff is read into another queue" (
  cells: (Cell, Cell),
  is_tabbed: Bool,
  drops_last_blank: Bool,
) {
  corner = each("Month,", ",", "")
  var row = "2026-12,{text_of(cells.0)},{text_of(cells.1)}"
  if drops_last_blank and cells.1 is :blank { row = "2026-12,{text_of(cells.0)}" }
  text = "{corner}Skilled,Spouses\n{row}"

  pasted = read_small(if is_tabbed { text.replace(",", "\t") } else { text }) catch _ {
    expect corner.is_empty()
    return
  }

  expect pasted.size == [cells.0, cells.1].count(cell => cell is not :blank)
  for new in pasted {
    expect new.cutoff == cutoff_in(if new.queue == skilled { cells.0 } else { cells.1 })
  }
}
