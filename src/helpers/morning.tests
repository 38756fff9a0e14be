// A round that has been sent, for the scenes about what happens on its day.
import calls { ExportCall, Seen }
import server/scenarios { TestClient, wait }
import ../../share/delay { Delay }
import ../delays
import ../planning { Settings }
import ../rounds
import ./samples { clock_of, friday, round_at }
import ./study { Study }
import ./volunteers { accept_newest }

// A round in Room 4, with 45-minute slots for Ann & Bo at 10:00, Cy & Di at 10:45 and Ed & Fay at
// 12:00. Ann, Cy and Di have accepted. The texts are the round's id and its interviews'.
pub data Morning { study: Study, round_id: Text, ann_bo: Text, cy_di: Text, ed_fay: Text }

pub fn Morning.new() -> Morning {
  study = Study.of_six()
  round_id =
    study.admin.send(study.prepared(Settings {}, :new(round_at(["10:00", "10:45", "12:00"]))))
  for volunteer in [study.ann, study.cy, study.di] { accept_newest(volunteer) }
  ids = study.admin.send(Server.rounds.one(round_id)).slots.map(slot => slot.interviews[0].id)
  Morning { study, round_id, ann_bo: ids[0], cy_di: ids[1], ed_fay: ids[2] }
}

// When each interview starts now, beginning with Ann & Bo, Cy & Di and Ed & Fay.
pub fn Morning.starts(self) -> List<Text> {
  @study.interviews().map(it => it.plan.starts_at.map(clock_of) else "none")
}

pub fn Morning.confirmation(self, id: Text, delay: Delay) -> ExportCall<()> {
  delaying(@study.admin, id, delay)
}

// Lists the moves now, and returns the call that would confirm them.
pub fn delaying(researcher: TestClient, id: Text, delay: Delay) -> ExportCall<()> {
  moves = researcher.send(Server.delays.list_moves(id, delay)).map(it => it.move)
  Server.delays.push_back(id, delay, Seen.of(moves))
}

pub fn wait_until(clock: Str) { wait(friday(clock) - Clock.now()) }
