// A few words on what to listen for.
import icons { Icon }
import ./keys { KeyList }

pub view Guide() {
  <section class="stack">
    <h2>"What to listen for"</h2>
    <div class="tips">
      <Tip icon={icons.trending_up} title="How fast it climbs">
        <p>
          "An even climb is steady percentage growth. A held note is no growth, and a falling one is "
          "decline. Steady addition slows down, since each doubling takes twice as long as the last."
        </p>
      </Tip>
      <Tip icon={icons.infinity} title="A tone with no top">
        <p>
          "Seven layers sound at once, an octave apart. Each fades in low and fades out high, so after "
          "a doubling the chord is back where it began, though you only heard it rise."
        </p>
      </Tip>
      <Tip icon={icons.bell} title="Bells and silences">
        <p>
          "A bell rings the first time a series reaches 2, 4, 8… times its start. Winning back lost "
          "ground rings nothing. Zero, negative and missing values are silent, and end a stretch. "
          "Averaging leaves them as they were typed."
        </p>
      </Tip>
      <Tip icon={icons.keyboard} title="Keys"><KeyList/></Tip>
    </div>
  </section>
}

view Tip(icon: icons.Drawing, title: Str, children: view()) {
  <div>
    <h3><Icon name={icon}/>{title}</h3>
    children()
  </div>
}
