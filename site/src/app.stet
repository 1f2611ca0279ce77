import site
import widgets/dialog
import ./bench
import ./fresh_strip { FreshStripButton }
import ./margin { Margin }
import ./particulars { Particulars }
import ./questions { Questions }
import ./report { Report }
import ./specimen { Specimen }

const config = site.Config { base: "./" }

view Page() {
  <main id="slip" class="light chocolate-{bench.chocolate.name}">
    <header>
      <hgroup>
        <p class="caption">"Tempering room · Inspection slip"</p>
        <h1>"Chocolate Test Strip Key"</h1>
        <p>
          "You have one strip, so look first, touch next and break it last. Tick what you find."
        </p>
      </hgroup>
      <div class="counterfoil">
        <p class="serial">"No. {bench.strip_number.zero_pad(4)}"</p>
        <FreshStripButton label="New strip" class="small"/>
      </div>
    </header>
    <Particulars/>
    <div class="sheet">
      <div>
        <Questions/>
        if bench.asking is none { <Report/> }
      </div>
      <aside>
        <div class="pinned">
          <Specimen class="specimen"/>
          <Margin/>
        </div>
      </aside>
    </div>
    <dialog.ConfirmDialog/>
  </main>
}
