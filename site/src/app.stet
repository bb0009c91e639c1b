// The page: a map, a timeline under it and a panel beside it.
import widgets/toasts
import widgets/tooltips
import ./map { IslandMap }
import ./panel { Panel }
import ./timeline { Timeline }

view Page() {
  <main class="dark">
    <IslandMap/>
    <Timeline/>
    <Panel/>
    <tooltips.Tooltips/>
    <toasts.ToastList/>
  </main>
}
