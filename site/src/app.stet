import ./board { Board }
import ./tray { Tray }

view Page() {
  <div class="page">
    <header><h1>"Snapshots From a Kite"</h1></header>
    <main>
      <section class="desk" aria-label="Map"><Board/></section>
      <section class="prints" aria-label="Snapshots"><Tray/></section>
    </main>
  </div>
}
