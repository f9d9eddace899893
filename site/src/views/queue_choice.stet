// Narrows the board to one queue.
import extra/undo
import ../desk
import ../screen

pub view QueueChoice() {
  // A choice saves nothing, and is no step for Undo.
  claim Storage.set never called and undo.History.record never called

  <label>
    "Show"
    <select value={screen.only_queue} on.change={screen.show_only(value)}>
      <option value="">"All queues"</option>
      for queue, name in desk.office.queues { <option value="{queue}">{name}</option> }
    </select>
  </label>
}
