// Narrows the board to one queue.
import ../desk
import ../screen

pub view QueueChoice() {
  <label>
    "Show"
    <select value={screen.only_queue} on.change={screen.show_only(value)}>
      <option value="">"All queues"</option>
      for queue, name in desk.office.queues { <option value="{queue}">{name}</option> }
    </select>
  </label>
}
