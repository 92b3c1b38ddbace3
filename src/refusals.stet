// Why a handheld or a screen won't do what it's asked.
import ./node { Role }

pub type Refusal =
  | only_for(Role)
  | unknown_ticket
  | cancelled
  | already_served

  // Only a server is told these.
  | unknown_step(Text)
  | not_ready
  | nothing_to_return

  // Only a cook is told these.
  | already_ready
  | spoiled
  | no_plate
  | no_step_left
  | steps_left
  | still_good

pub fn Refusal.message(self) -> Text {
  match self {
    :only_for(role) => "only a {role.name} can do that"
    :unknown_ticket => "this device hasn't heard of that ticket"
    :cancelled => "the ticket is cancelled"
    :already_served => "the dish is already served"
    :unknown_step(step) => "the dish has no step named {step}"
    :not_ready => "the dish isn't ready"
    :nothing_to_return => "the guest has no plate of that dish"
    :already_ready => "the dish is already ready"
    :spoiled => "this station's plate is spoiled, so bin it first"
    :no_plate => "this station has no plate of that dish"
    :no_step_left => "every step has started, so finish the dish"
    :steps_left => "the dish has steps that haven't started"
    :still_good => "the plate can still be used"
  }
}
