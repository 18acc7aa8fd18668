// The keyboard's shortcuts.
import widgets/shortcuts { Command }
import ./rules/game { Step }

pub fn commands() -> List<Command<Step>> {
  [
    Command { id: Step.play(:yield), label: "Yield", keys: "y" },
    Command { id: Step.play(:lock_horns), label: "Lock horns", keys: "l" },
    Command { id: Step.play(:bellow), label: "Bellow", keys: "b" },
    Command { id: Step.play(:paw), label: "Paw", keys: "p" },
    Command { id: Step.play(:charge), label: "Charge", keys: "c" },
    Command { id: Step.go_on, label: "Next", keys: "n" },
  ]
}
