// The board's four columns, and what it means to drop a card in one.
import extra/sortable
import widgets/toasts
import ../calendar
import ../desk
import ../rules/cards { Card }
import ../rules/eligibility { Stage }
import ../rules/narrowing
import ../rules/ordering
import ../screen
import ./card { FamilyCard }
import ./deeds
import ./words

pub view Lanes() {
  live lanes =
    Stage.all.map(stage => narrowing.narrow(ordering.lane(desk.cards, stage), screen.only_queue))
  live board = sortable.board(
    @lanes,
    card => card.id,
    card => card.family.name,
    on.move: if desk.card(value.id) is some(card) { drop(card, Stage.all[value.to.list]) },
  )

  if screen.only_queue is not none {
    <p class="showing" role="status">
      "Showing {@lanes.sum(lane => lane.size)} of {words.families(desk.cards.size)}"
    </p>
  }
  <div class="lanes">
    for at, stage in Stage.all key stage {
      <section class="lane" data-lane={stage}>
        <h2>{stage.label} <span class="count">"{@lanes[at].size}"</span></h2>
        <p class="hint">{hint(stage)}</p>
        <sortable.Column board={@board} index={at} label={stage.label} class="cards">
          view row(card) { <FamilyCard card={card} only={screen.only_queue}/> }
        </sortable.Column>
      </section>
    }
  </div>
}

fn hint(stage: Stage) -> Text {
  match stage {
    :waiting => "In line, with nothing started"
    :preparing => "Paperwork is under way"
    :eligible => "Let through by the table for {words.month(calendar.month)}"
    :filed => "No retreat moves these"
  }
}

fn drop(card: Card, to: Stage) {
  name = card.family.name
  match (card.stage, to) {
    (from, _) if from == to =>
      toasts.show("Cards keep their own order, with the most urgent first.")
    (:filed, _) =>
      refuse("A filing stays on record. If it was a mistake, open {name} and withdraw it.")
    (_, :filed) => screen.open_form(:filing(card.id))
    (:eligible, _) =>
      refuse("{name} stays eligible through {words.queues(narrowing.named_routes(card, none))}.")
    (_, :eligible) => refuse(words.shut_out(name, card.family, desk.office.tables, calendar.month))
    else => deeds.set_started(card, to == :preparing)
  }
}

fn refuse(why: Str) { toasts.show(why, kind: :warning, duration: 8s) }
