import site
import ./bench
import ./margin { Margin }
import ./particulars { Particulars }
import ./questions { Questions }
import ./report { Report }

const config = site.Config { base: "./" }

view Page() {
  <main class="light">
    <header>
      <hgroup>
        <p class="caption">"Tempering room · Inspection slip"</p>
        <h1>"Chocolate Test Strip Key"</h1>
        <p>
          "You have one strip, so look first, touch next and break it last. Tick what you find."
        </p>
      </hgroup>
    </header>
    <Particulars/>
    <div class="sheet">
      <div>
        <Questions/>
        if bench.asking is none { <Report/> }
      </div>
      <aside><div class="pinned"><Margin/></div></aside>
    </div>
  </main>
}
