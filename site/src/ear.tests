// Lets a page test hear what the page cues.
import test_tabs { BrowserTab, wait }
import ./score { Cue }
import ./speaker { Speaker }

pub data Ear {}

pub Ear is Speaker {
  fn wake(self) {}
  fn play(self, _cues: [Cue]) {}
}

pub fn cues_heard(voice: Int = 0) -> List<Cue> {
  Speaker.play.calls.filter_map(call => call.args.cues.get(voice))
}

pub fn bells_heard(voice: Int = 0) -> Int { cues_heard(voice: voice).sum(cue => cue.bells) }

pub fn heights_heard() -> List<Int?> { cues_heard().map(cue => cue.height) }

pub fn is_silent() -> Bool {
  latest = Speaker.play.calls.last() else return true
  latest.args.cues.all(cue => cue.height is none)
}

// Plays a listen of 30 s from its start. Each voice has a cue for each tenth of a second.
pub fn listen_through(tab: BrowserTab) -> List<List<Cue>> {
  tab.set_frame_rate(10)
  tab.click("Back to the start")
  earlier = Speaker.play.calls.size
  tab.click("Play")
  wait(31s)
  frames = Speaker.play.calls[earlier..].map(call => call.args.cues).filter(cues => cues.size > 0)

  // No time passes in the first two frames.
  List.filled_by(frames[0].size, voice => frames[2..].map(cues => cues[voice]))
}
