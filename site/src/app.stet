import ./chart { Chart }
import ./choices { Choices }
import ./download { DownloadButton }
import ./editor { EditorButtons }
import ./guide { Guide }
import ./keys
import ./period_fields { PeriodFields }
import ./player
import ./program
import ./readout { Readout }
import ./speaker { BrowserSpeaker, Speaker }
import ./stage { Stage }
import ./stretch_table { Stretches }
import ./transport { Transport }
import ./voices

with Speaker = BrowserSpeaker {}

// Whatever is played is silence, or else cues from voices.stet, just as it gave them.
claim before Speaker.play(cues) {
  cues.is_empty() or any voices.cues_of returned given { given == cues }
}

view Page() {
  <main class="page dark" on.keydown={keys.press(event)}>
    <header class="masthead">
      <hgroup>
        <h1>"The Sound of Doubling"</h1>
        <p>"Each time a quantity doubles, the tone climbs an octave and a bell rings."</p>
      </hgroup>
      <div class="row"><EditorButtons/><DownloadButton/></div>
    </header>
    <div class="instrument">
      <div class="choices"><Choices/><Transport/></div>
      <Stage/>
      <div class="controls">
        <div class="readouts">
          for voice, track in program.tracks key voice {
            <Readout
              track={track}
              voice={voice}
              progress={player.progress}
              averaged_rows={program.averaged_rows}
            />
          }
        </div>
        <Chart/>
        <PeriodFields/>
      </div>
    </div>
    <Stretches/>
    <Guide/>
  </main>
}
