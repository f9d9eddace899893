// The board's four columns.
import ../desk
import ../rules/cards
import ../rules/eligibility { Stage }
import ./card { FamilyCard }

pub view Lanes() {
  live lanes = Stage.all.map(stage => cards.lane(desk.cards, stage))

  <div class="lanes">
    for at, stage in Stage.all key stage {
      <section class="lane" data-lane={stage}>
        <h2>{stage.label} <span class="count">"{@lanes[at].size}"</span></h2>
        <ul class="cards">
          for card in @lanes[at] { <li><FamilyCard card={card}/></li> }
        </ul>
      </section>
    }
  </div>
}
