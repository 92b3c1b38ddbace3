// Plays a script in a simulated kitchen, and tells what happened.
import ./device { Outcome }
import ./kitchen { Kitchen }
import ./report
import ./script { Script }

// Passes `print` a line for each action, and the reports. It always ends with the stations' report.
pub fn play<E>(script: Script, print: fn(Str) fails E) {
  var kitchen = Kitchen(script.roster, script.seed)
  for command in script.commands {
    match command {
      :act(name, action) => {
        outcome = kitchen.act(name, action)
        print("{name}: {outcome_text(kitchen, outcome)}\n")
      }
      :incident(incident) => kitchen.undergo(incident)
      :show => print(report.stations(kitchen))
      :tickets(name) => print(report.tickets_at(kitchen.devices[name]))
    }
  }

  if script.commands.last() != :show { print(report.stations(kitchen)) }
}

fn outcome_text(kitchen: Kitchen, outcome: Outcome) -> Text {
  match outcome {
    :confirmed(event) => {
      node = kitchen.devices[event.stamp.node].node else panic("a device that confirms is running")
      report.event_text(node, event)
    }
    :refused(refusal) => "refused, because {refusal.message()}"
    :down => "nothing happened, because the device is down"
    :interrupted => "not confirmed, because the device crashed while saving"
  }
}
