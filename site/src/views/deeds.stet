// Changes that several views make, and that say for themselves if they're refused.
import widgets/toasts
import ../desk
import ../rules/cards { Card }
import ../rules/office { Office, Refusal }
import ./words

// Returns false if the change was refused, as it may be when another tab got there first.
pub fn attempt(
  deed: Str,
  make_change: pure fn(edit Office) fails Refusal,
  is_quiet: Bool = false,
) -> ignorable Bool {
  desk.change(deed, make_change) catch refusal {
    toasts.show(words.refusal(refusal), kind: :error)
    return false
  }

  if not is_quiet and not desk.has_save_failed { toasts.show(deed, kind: :success, duration: 3s) }
  true
}

pub fn set_started(card: Card, is_started: Bool) {
  verb = if is_started { "Started" } else { "Paused" }
  attempt(
    "{verb} the paperwork for {card.family.name}",
    office => office.set_started(card.id, is_started),
  )
}
