import icons { Icon }
import ../rules/cutoffs { Movement }
import ./words

pub view MovementTag(movement: Movement) {
  <span class="movement" class.up={movement is :advanced(_)} class.down={movement is :retreated(_)}>
    match movement {
      :advanced(_) => <Icon name={icons.arrow_up}/>
      :held => <Icon name={icons.equal}/>
      :retreated(_) => <Icon name={icons.arrow_down}/>
    }
    {words.movement(movement)}
  </span>
}
