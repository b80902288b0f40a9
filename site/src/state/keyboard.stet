// The page's keyboard shortcuts, and the help that lists them.
import widgets/shortcuts { Command }
import ../rules/contour { Verdict }
import ./commands
import ./cursors { Cursor }
import ./loupe
import ./mend_all
import ./pasting

pub type Action =
  | finding(is_forward: Bool)
  | joint(is_forward: Bool)
  | call(Verdict?)
  | mend
  | put(Cursor)
  | roll
  | reverse
  | undo
  | redo
  | help

pub const keys: List<Command<Action>> = [
  Command { id: :finding(true), label: "Next thing to check", keys: "n" },
  Command { id: :finding(false), label: "Previous thing to check", keys: "p" },
  Command { id: :joint(true), label: "Next joint", keys: "j" },
  Command { id: :joint(false), label: "Previous joint", keys: "k" },
  Command { id: :call(Verdict.smooth), label: "Call this joint smooth", keys: "1" },
  Command { id: :call(Verdict.corner), label: "Call it a corner", keys: "2" },
  Command { id: :call(Verdict.accident), label: "Call it an accident", keys: "3" },
  Command { id: :call(none), label: "Leave it to the shape", keys: "0" },
  Command { id: :mend, label: "Mend it", keys: "m" },
  Command { id: :put(:a), label: "Put cursor A here", keys: "a" },
  Command { id: :put(:b), label: "Put cursor B here", keys: "b" },
  Command { id: :roll, label: "Unroll, or stop", keys: "u" },
  Command { id: :reverse, label: "Reverse the direction", keys: "r" },
  Command { id: :undo, label: "Undo", keys: "mod+z" },
  Command { id: :redo, label: "Redo", keys: "mod+shift+z" },
  Command { id: :help, label: "Show this help", keys: "?" },
]

pub var shows_help = false
var listener = shortcuts.Listener()

pub fn show_help(is_shown: Bool) { @shows_help = is_shown }

pub fn press(event: KeyEvent) {
  if @shows_help or mend_all.is_open or pasting.request is not none { return }

  pressed = @listener.press(event, keys) else return

  // A mend can uncover another, which she has to see before she asks for it.
  if pressed is :mend and event.repeat { return }

  // These act on the place that the magnifier shows, which may be one that she's only pointing at.
  if pressed is :call(_) | :mend and loupe.shown_joint is none { return }
  if pressed is :call(_) | :mend | :put(_) { loupe.stay() }

  match pressed {
    :finding(is_forward) => loupe.step_to_finding(is_forward)
    :joint(is_forward) => loupe.step_to_joint(is_forward)
    :call(verdict) => commands.call(verdict)
    :mend => commands.mend()
    :put(cursor) => cursors.put(cursor, loupe.place.distance)
    :roll => loupe.toggle_rolling()
    :reverse => commands.reverse()
    :undo => commands.travel(is_back: true)
    :redo => commands.travel(is_back: false)
    :help => @shows_help = true
  }
}
