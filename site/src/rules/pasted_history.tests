import ./fixtures {
  Cell, before, cutoff_in, month, row, skilled, small_office, spouses, table_of, table_with,
}

fn read_small(text: Str) -> List<Pasted> { read(text, small_office(), month("2027-02")) }

test "columns are matched by name, and blanks leave what's saved alone" {
  var office = small_office()
  office.enter_table(month("2026-12"), table_of([(spouses, :current), (skilled, :current)]))
  pasted =
    read_small("\tskilled\tSpouses\r\n2026-11\tU\t01JAN20\r\nDec 2026\t2015-06-01\t\r\n\t\t\r\n")
  expect pasted.size == 3 and count_changes(pasted, :final_action, office) == 1

  enter(pasted, :final_action, edit office)
  expect office.tables.cutoff(month("2026-11"), spouses) == before("2020-01-01")
  expect office.tables.cutoff(month("2026-11"), skilled) == :unavailable
  expect office.tables.cutoff(month("2026-12"), skilled) == before("2015-06-01")
  expect office.tables.cutoff(month("2026-12"), spouses) == :current
}

test "a paste fills one chart, and changes a choice only when asked, in the cells that it fills" {
  governing = each(Chart.final_action, Chart.dates_for_filing)
  (target, expected, changes) = each(
    (Target.final_action, row("C", "C", governing), 1),
    (Target.dates_for_filing, row("U", "C", governing), 0),
    (Target.governing_dates_for_filing, row("U", "C", :dates_for_filing), 0),
  )
  var office = small_office()
  (december, saved) = (month("2026-12"), row("U", "C", governing))
  office.enter_table(december, table_with([(spouses, saved), (skilled, saved)]))
  pasted = read_small("Month,Spouses,Skilled\n2026-12,C,")
  expect count_changes(pasted, target.chart, office) == changes

  enter(pasted, target, edit office)
  expect office.tables.by_month[december] == table_with([(spouses, expected), (skilled, saved)])
}

test "each kind of mistake is named" {
  expect read_small("Month,Spouses") fails Problem.not_a_table
  expect read_small("Month,Cousins\n2026-11,C") fails Problem.unknown_queue("Cousins")
  expect read_small("Month,Spouses,spouses\n2026-11,C,U") fails Problem.repeated("spouses")
  expect read_small("Month,Spouses\n2026-11,C\nNov 2026,U") fails Problem.repeated("Nov 2026")
  expect read_small("Month,Spouses\n2027-03,C") fails Problem.bad_month("2027-03")
  expect read_small("Month,Spouses\n2026-11,C,U") fails Problem.too_many_cells(month("2026-11"))
  expect read_small("Month,Spouses\n2026-11,01DEC26") fails Problem.bad_cutoff(
    month("2026-11"),
    spouses,
    :too_late,
  )
}

test "no text makes it panic" (text: Text) {
  _ = read_small("Month,Spouses\n{text}") catch _ { return }
}

type Sheet = List<(Cell, Cell)> where 1 <= it.size <= 12

fn text_of(cell: Cell) -> Text { cutoff_in(cell).map(bulletin_text.write) else "" }

test "every cell is read into its own month and queue" (sheet: Sheet, is_tabbed: Bool) {
  // The columns are in the other order from the office's queues.
  var text = "Month,Skilled,Spouses\n", expected = List<Pasted>()
  for i, (first, second) in sheet {
    name = "2026-{(12 - i).zero_pad(2)}"
    text.add("{name},{text_of(first)},{text_of(second)}\n")
    for (queue, cell) in [(skilled, first), (spouses, second)] {
      expected.push(Pasted { month: month(name), queue, cutoff: cutoff_in(cell) else continue })
    }
  }

  expect read_small(if is_tabbed { text.replace(",", "\t") } else { text }) == expected
}

test "however the top row begins, no cutoff is read into another queue" (
  cells: (Cell, Cell),
  is_tabbed: Bool,
  drops_last_blank: Bool,
) {
  corner = each("Month,", ",", "")
  var row = "2026-12,{text_of(cells.0)},{text_of(cells.1)}"
  if drops_last_blank and cells.1 is :blank { row = "2026-12,{text_of(cells.0)}" }
  text = "{corner}Skilled,Spouses\n{row}"

  pasted = read_small(if is_tabbed { text.replace(",", "\t") } else { text }) catch _ {
    expect corner.is_empty()
    return
  }

  expect pasted.size == [cells.0, cells.1].count(cell => cell is not :blank)
  for new in pasted {
    expect new.cutoff == cutoff_in(if new.queue == skilled { cells.0 } else { cells.1 })
  }
}

const english_months: List<Text> = [
  "january", "february", "march", "april", "may", "june",
  "july", "august", "september", "october", "november", "december",
]

// Each bit of `capitals` is for one letter.
fn spelled(number: Int, capitals: u16) -> Text {
  name = english_months[number - 1]
  List
    .filled_by(name.size, i => if (capitals >> i) & 1 == 1 {
      name[i..i + 1].upper_ascii()
    } else {
      Text(name[i..i + 1])
    })
    .join("")
}

test "a month's name is read in any capitals, and however it's set off from its year" (
  capitals: u16,
) {
  for number in 1..=12 {
    for gap in [" ", "  ", "\u{a0}", "-"] {
      expect read_small("Month,Spouses\n {spelled(number, capitals)}{gap}2026 ,C")
        == [Pasted { month: month("2026-{number.zero_pad(2)}"), queue: spouses, cutoff: :current }]
    }
  }
}

test "a spelled-out month needs all of its name and year, and has the same limits as any other" {
  for text in [
    "October 26", "October", "Octob 2026", "October 20266", "October +026", "October 5 2026",
    "March 2027", "October 1949",
  ] {
    expect read_small("Month,Spouses\n{text},C") fails Problem.bad_month(text)
  }
}

type Blank = empty | space | no_break
type BlankColumns = List<(u8, Blank)> where 1 <= it.size <= 3

table blank_text(blank: Blank) -> Str {
  :empty    => ""
  :space    => " "
  :no_break => "\u{a0}"
}

test "blank columns change nothing wherever they are, and a cutoff in one is never let in" (
  sheet: Sheet,
  blanks: BlankColumns,
  is_tabbed: Bool,
) {
  var rows: List<List<Text>> = [["Month", "Skilled", "Spouses"]], column = 0
  for i, (first, second) in sheet {
    rows.push(["2026-{(i + 1).zero_pad(2)}", text_of(first), text_of(second)])
  }

  separator = if is_tabbed { "\t" } else { "," }
  expected = read_small(rows.map(row => row.join(separator)).join("\n"))
  for (at, blank) in blanks {
    column = 1 + at % rows[0].size
    for edit row in rows { row.insert(column, blank_text(blank)) }
  }

  expect read_small(rows.map(row => row.join(separator)).join("\n")) == expected
  rows[1][column] = "C"
  expect read_small(rows.map(row => row.join(separator)).join("\n")) fails Problem.unnamed_column(
    month("2026-01")
  )
}
