import ./chart { Chart }
import ./examples { Example }
import ./player
import ./program
import ./readout { Readout }
import ./speaker { BrowserSpeaker, Speaker }
import ./spiral { Spiral }
import ./transport { Transport }

with Speaker = BrowserSpeaker {}

view Page() {
  <main class="page dark">
    <header class="masthead">
      <hgroup>
        <h1>"The Sound of Doubling"</h1>
        <p>"Each time a quantity doubles, the tone climbs an octave and a bell rings."</p>
      </hgroup>
    </header>
    <div class="instrument">
      <div class="choices">
        <select
          aria-label="Listen to"
          value={program.choice}
          on.change={
            program.choose(value)
            player.rewind()
          }
        >
          for example in Example.all { <option value={example.name}>{example.title}</option> }
        </select>
      </div>
      <Stage/>
      <div class="controls">
        <Transport/>
        <div class="readouts">
          for voice, track in program.tracks key voice {
            <Readout track={track} voice={voice} progress={player.progress}/>
          }
        </div>
        <Chart/>
      </div>
    </div>
  </main>
}

view Stage() {
  live radius = if program.tracks.size > 1 { 95.0 } else { 190.0 }

  <div class="stage">
    for voice, track in program.tracks key voice {
      <div class="tower voice-{voice}">
        <Spiral track={track} range={program.range} progress={player.progress} radius={@radius}/>
      </div>
    }
  </div>
}
