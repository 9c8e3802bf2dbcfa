import icons { Icon }
import widgets/tooltips
import ./stage { Stage }
import ./timeline { Timeline }

view Page() {
  <div class="app dark">
    <header class="top-bar">
      <Icon name={icons.layout_dashboard} class="logo"/>
      <h1>"Spill"</h1>
      <p class="muted">"Pack a texture sheet, one sprite at a time"</p>
    </header>
    <main class="desk">
      <div class="middle"><Stage/><Timeline/></div>
    </main>
    <tooltips.Tooltips/>
  </div>
}
