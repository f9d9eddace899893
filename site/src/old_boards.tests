// A board that was saved when a queue had one cutoff a month.
import clock { FakeClock }
import test_tabs { BrowserTab, css, open_tab }
import ./scene { january_9_ms, lanes, standing }
import ./steps { click_all, upload }

with test_tabs
with Clock = FakeClock { ms: january_9_ms }

// That version wrote just this text, both to its storage and to a backup.
const old_text = [
  `{"office":{"queues":[[1,"EB-2"]],"tables":{"by_month":{`,
  `"2026-02":[[1,{"before":"2021-02-01"}]],"2026-03":[[1,{"before":"2021-03-01"}]],`,
  `"2026-04":[[1,{"before":"2021-04-01"}]],"2026-05":[[1,{"before":"2021-05-01"}]],`,
  `"2026-06":[[1,{"before":"2021-06-01"}]],"2026-07":[[1,{"before":"2021-07-01"}]],`,
  `"2026-08":[[1,{"before":"2021-08-01"}]],"2026-09":[[1,{"before":"2021-09-01"}]],`,
  `"2026-10":[[1,{"before":"2021-10-01"}]],"2026-11":[[1,{"before":"2021-11-01"}]],`,
  `"2026-12":[[1,{"before":"2021-12-01"}]],"2027-01":[[1,{"before":"2022-01-01"}]]}},`,
  `"families":[[2,{"name":"Ahn","places":[{"queue":1,"date":"2021-06-01"}],"notes":"",`,
  `"paperwork":{"is_started":false,"papers":[]},"filing":{"date":"2027-01-05","opening":`,
  `{"place":{"queue":1,"date":"2021-06-01"},"cutoff":{"before":"2022-01-01"}}}}],`,
  `[3,{"name":"Bose","places":[{"queue":1,"date":"2022-07-01"}],"notes":"",`,
  `"paperwork":{"is_started":false,"papers":[]}}],`,
  `[4,{"name":"Cruz","places":[{"queue":1,"date":"2023-03-15"}],"notes":"",`,
  `"paperwork":{"is_started":false,"papers":[]}}],`,
  `[5,{"name":"Dar","places":[{"queue":1,"date":"2023-10-15"}],"notes":"",`,
  `"paperwork":{"is_started":false,"papers":[]}}]],`,
  `"firm":{"lead_months":4,"planning":"soonest","history_months":24,"thin_margin_days":45,`,
  `"checklist":["Passports","Birth and marriage records","Medical exam","Proof of support",`,
  `"Signed forms and fees"],"needs_all_papers":false},"next_id":6},"is_sample":false}`,
].join("")

fn expect_as_before(tab: BrowserTab) {
  expect lanes(tab) == ["Bose Cruz Dar", "", "", "Ahn"]
  expect standing(tab, "Ahn") == ["Filed Jan 5, 2027 in EB-2", "Final action reached"]
  expect ["Bose", "Cruz", "Dar"].flat_map(name => standing(tab, name))
    == ["Estimate: about 6 months", "Estimate: about 15 months", "Estimate: about 22 months"]
  expect tab.texts(css("#to-start :is(p, li)"))
    == ["Nobody who has yet to start is expected to reach a cutoff within 4 months."]
  expect tab.count(css(".notice")) == 0
}

test "an old board opens as Final action, and is still the same once it has been saved again" {
  tab = scene.open_saved(old_text)
  expect_as_before(tab)
  click_all(tab, ["Edit January", "Save cutoffs"])
  tab.reload()
  expect_as_before(tab)
}

test "an old backup is restored as Final action" {
  tab = open_tab("/")
  upload(tab, old_text)
  expect_as_before(tab)
  tab.reload()
  expect_as_before(tab)
}

test "a queue that has only Final action shows no second chart, until that's chosen" {
  tab = scene.open_saved(old_text)
  for step in ["Waits", "Cutoffs", "Board", "Open Bose", "Close"] {
    tab.click(step)
    expect not tab.screen().lower_ascii().contains("dates for filing")
  }

  click_all(tab, ["Edit January", "Dates for filing govern", "Save cutoffs"])
  expect tab.screen().lower_ascii().contains("dates for filing")
  expect tab.texts(css(".tile .label")) == ["Final action", "Dates for filing Governs"]
}
