// Saves the sound, for a slide or for a class that has no internet.
import browser
import icons { Icon }
import ./player
import ./program
import ./recording { Recording, pieces_per_second }

action save_sound() {
  skip if running

  // The cues are all taken first, since the choices may change while this waits.
  name = program.tracks[0].series.name
  pieces = player.seconds * pieces_per_second
  script =
    List.filled_by(pieces, at => program.cues(F64(at) / F64(pieces), F64(at + 1) / F64(pieces)))

  var recording = Recording()
  for piece, cues in script {
    recording.add_piece(cues)
    if piece % pieces_per_second == 0 { await sleep(1ms) }
  }

  recording.ring_out()
  Files.download(File([recording.wav()], "{name}.wav", type: "audio/wav"))
}

pub view DownloadButton() {
  <button class="ghost" aria-busy={save_sound.running} on.click={save_sound()}>
    <Icon name={icons.download}/>
    "Save the sound"
  </button>
}
