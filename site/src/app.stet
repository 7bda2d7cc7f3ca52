import ./board { Board }
import ./coach { Coach }
import ./tray { Tray }

view Page() {
  <div class="page">
    <header><h1>"Snapshots From a Kite"</h1></header>
    <main>
      <section class="desk" aria-label="Map"><Board/></section>
      <section class="prints" aria-label="Snapshots"><Coach/><Tray/></section>
    </main>
  </div>
}
