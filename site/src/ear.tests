// Lets a page test hear what the page cues.
import ./score { Cue }
import ./speaker { Speaker }

pub data Ear {}

pub Ear is Speaker {
  fn wake(self) {}
  fn play(self, _cues: [Cue]) {}
}

pub fn cues_heard(voice: Int = 0) -> List<Cue> {
  Speaker.play.calls.filter_map(call => call.args.cues.get(voice))
}

pub fn bells_heard(voice: Int = 0) -> Int { cues_heard(voice: voice).sum(cue => cue.bells) }

pub fn heights_heard() -> List<Int?> { cues_heard().map(cue => cue.height) }

pub fn is_silent() -> Bool {
  latest = Speaker.play.calls.last() else return true
  latest.args.cues.all(cue => cue.height is none)
}
