import widgets/toasts
import widgets/tooltips
import ./inputs { Inputs }
import ./inspector { Inspector }
import ./stage { Stage }
import ./timeline { Timeline }
import ./top_bar { TopBar }
import ./verdict { Verdict }

view Page() {
  <div class="app dark">
    <TopBar/>
    <main>
      <div class="desk">
        <Verdict/>
        <Inputs/>
        <div class="middle"><Stage/><Timeline/></div>
        <Inspector/>
      </div>
    </main>
    <toasts.ToastList/>
    <tooltips.Tooltips/>
  </div>
}
