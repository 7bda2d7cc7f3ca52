import widgets/tooltips
import ./board { Board }
import ./coach { Coach }
import ./tools { Tools }
import ./tray { Tray }

view Page() {
  <div class="page">
    <header><h1>"Snapshots From a Kite"</h1></header>
    <main>
      <section class="desk" aria-label="Map"><Board/><Tools/></section>
      <section class="prints" aria-label="Snapshots"><Coach/><Tray/></section>
    </main>
    <tooltips.Tooltips/>
  </div>
}
