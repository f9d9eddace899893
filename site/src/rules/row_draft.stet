// One queue's row in a month's form, as it's being typed.
import time { YearMonth }
import ./bulletin_text { Entry }
import ./cutoffs { Chart, Row }

pub data RowDraft {
  final_action: Text = "",
  dates_for_filing: Text = "",
  governing: Chart = :final_action,
}

pub fn of(row: Row) -> RowDraft {
  RowDraft {
    final_action: row.final_action.map(bulletin_text.write) else "",
    dates_for_filing: row.dates_for_filing.map(bulletin_text.write) else "",
    governing: row.governing,
  }
}

pub fn RowDraft.has_mistake(self, month: YearMonth) -> Bool {
  is_mistake(bulletin_text.entry(@final_action, month))
    or is_mistake(bulletin_text.entry(@dates_for_filing, month))
}

fn is_mistake(entry: Entry) -> Bool { entry is not (:blank | :cutoff(_)) }

// A mistake is read as a blank, so that the rest can be previewed.
pub fn RowDraft.read(self, month: YearMonth) -> Row {
  // Each cutoff is the one that was typed for its own chart.
  claim result.final_action is none or result.final_action == bulletin_text.read(@final_action)
  claim result.dates_for_filing is none
    or result.dates_for_filing == bulletin_text.read(@dates_for_filing)
  claim result.governing == @governing

  Row {
    final_action: bulletin_text.entry(@final_action, month).as_cutoff(),
    dates_for_filing: bulletin_text.entry(@dates_for_filing, month).as_cutoff(),
    governing: @governing,
  }
}
