// What Mr. Fenn says in his sleep. It follows from the logbook, so undo takes it back too.
import ./rules/crossing { Crossing }
import ./rules/incident { Incident, incident_in }
import ./rules/logbook { Logbook }

const turns_per_mumble = 5

const on_return: List<Text> = [
  "…mm, good shot…",
  "…have that, Bunty…",
  "…the old backhand…",
  "…could do this in my sleep…",
  "…all in the wrist…",
  "…yours, I believe…",
  "…oh, well tried…",
]

const on_fault: List<Text> = [
  "…we'll call that a let…",
  "…didn't see a thing…",
  "…plenty more in the box…",
  "…sun was in your eyes…",
]

const on_piano: List<Text> = ["…ah, Chopin…", "…a little flat, but heartfelt…"]
const on_wedge: List<Text> = ["…is that cheese?…", "…come in, it's open…", "…tuck me in…"]

const at_leisure: List<Text> = [
  "…so very still tonight…",
  "…just resting my eyes…",
  "…marmalade…",
  "…one hardly feels it move…",
  "…five more minutes…",
  "…nineteen all… or was it Tuesday…",
  "…no, after you, walrus…",
]

fn remarks_on(incident: Incident) -> [Text] {
  match incident.touch {
    :sleepers_bat => on_return
    :fault => on_fault
    :piano(_) => on_piano
    else => if incident.move is :wedge(_) { on_wedge } else { [] }
  }
}

pub fn mumble(crossing: Crossing, log: Logbook, turn: Int) -> Text {
  if log.pages[turn].stage() == :complete { return crossing.last_word }

  // The crossing's name varies the choice, so that the voyage doesn't repeat itself.
  variety = crossing.name.size
  for recent in reverse max(turn - turns_per_mumble, 0) + 1..=turn {
    remarks = remarks_on(incident_in(log, recent))
    if not remarks.is_empty() { return remarks[(recent + variety) % remarks.size] }
  }

  if turn < turns_per_mumble { return crossing.dream }
  at_leisure[(turn / turns_per_mumble + variety) % at_leisure.size]
}
