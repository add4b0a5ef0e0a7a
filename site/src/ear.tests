// Lets a page test hear what the page cues.
import test_tabs { BrowserTab, wait }
import ./score { Cue }
import ./speaker { Speaker }

pub data Ear {}

pub Ear is Speaker {
  fn wake(self) {}
  fn play(self, _cues: [Cue]) {}
}

pub fn cues_heard(voice: Int = 0) -> List<Cue> {
  Speaker.play.calls.filter_map(call => call.args.cues.get(voice))
}

pub fn bells_heard(voice: Int = 0) -> Int { cues_heard(voice: voice).sum(cue => cue.bells) }

pub fn heights_heard() -> List<Int?> { cues_heard().map(cue => cue.height) }

pub fn is_silent() -> Bool {
  latest = Speaker.play.calls.last() else return true
  latest.args.cues.all(cue => cue.height is none)
}

// Plays a listen of 30 s from its start. Each voice has a cue for each tenth of a second.
pub fn listen_through(tab: BrowserTab) -> List<List<Cue>> {
  tab.set_frame_rate(10)
  tab.click("Back to the start")
  earlier = Speaker.play.calls.size
  tab.click("Play")
  wait(31s)
  frames = Speaker.play.calls[earlier..].map(call => call.args.cues).filter(cues => cues.size > 0)

  // No time passes in the first two frames.
  List.filled_by(frames[0].size, voice => frames[2..].map(cues => cues[voice]))
}

// Whether a voice has these bells and no others, each within a frame of its time.
pub fn rings_at(cues: [Cue], seconds: [F64]) -> Bool {
  var heard = List<F64>()
  for frame, cue in cues {
    for _ in 0..cue.bells { heard.push(F64(frame + 1) / 10.0) }
  }

  heard.size == seconds.size
    and List.filled_by(heard.size, bell => heard[bell] - seconds[bell]).all(it => it.abs() < 0.101)
}
