import widgets/toasts
import widgets/tooltips
import ./views/brush { Dyes, Repeats }
import ./views/bundles { Bundles }
import ./views/picture { Picture }

view Page() {
  <main class="dark studio">
    <hgroup class="title">
      <h1>"Loops that " <em>"snap tight"</em></h1>
      <p>"Draw a loose loop among the pegs, and let go."</p>
    </hgroup>
    <div class="stage"><Picture/></div>
    <div class="panel">
      <Repeats/>
      <Dyes/>
      <Bundles/>
    </div>
    <tooltips.Tooltips/>
    <toasts.ToastList/>
  </main>
}
