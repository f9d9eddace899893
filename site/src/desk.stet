// The office as it's saved in this browser. Every change goes through `change`.
import json { Json }
import storage
import ./calendar
import ./rules/cards
import ./rules/office { Office }
import ./rules/sample

data Saved { office: Office, is_sample: Bool }
Saved is Json

var first_visit = Saved { office: sample.office(calendar.today), is_sample: true }

live store = storage.slot("office", @first_visit, area: :unsent)

pub live office = @store.value.office
pub live is_sample = @store.value.is_sample
pub live cards = cards.deal(@office, calendar.month)
