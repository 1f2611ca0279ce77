import site
import widgets/dialog
import ./bench
import ./fresh_strip { FreshStripButton, FreshStripDialog }
import ./margin { Margin }
import ./particulars { Particulars }
import ./questions { Questions }
import ./remove_line { RemovalDialogs }
import ./report { Report }
import ./saved_state { Bench }
import ./specimen { Specimen }
import ./this_bowl { ThisBowl }

const config = site.Config { base: "./" }

// The strip's wear is only reset once she has said that she has a fresh one, and nothing else on
// the page can write over the slip.
claim before Bench.apply(_, change) {
  if change is :fresh_strip(_, done) {
    fresh_strip.reply(label: "I've dipped it", picked: done) returned some(done)
  }
}

claim never uses fresh_strip.reply except [fresh_strip.ReplyButton]
claim never uses Storage.set except [bench.save]
claim never uses bench.save except [bench.make_change, bench.follow_other_tab]

// A line is only removed once she has agreed to a question that gives its number.
claim before Bench.apply(_, change) {
  if change is :remove_line(strip) {
    dialog.confirm("Remove strip {strip.number}?", accept: "Remove it") returned true
  }
}

view Page() {
  <main id="slip" class="light chocolate-{bench.chocolate.name}">
    <header>
      <hgroup>
        <p class="caption">"Tempering room · Inspection slip"</p>
        <h1>"Chocolate Test Strip Key"</h1>
        <p>
          "You have one strip, so look first, touch next and break it last. Tick what you find."
        </p>
      </hgroup>
      <div class="counterfoil">
        <p class="serial">"No. {bench.strip_number.zero_pad(4)}"</p>
        <FreshStripButton label="New strip" class="small"/>
      </div>
    </header>
    <Particulars/>
    if bench.was_slip_lost {
      <p class="lost-slip" role="alert">
        <strong>"The latest slip couldn't be saved or read."</strong>
        " Your strip may already be rubbed or broken, so answer from memory, or press New strip."
        " Check the kind of chocolate too."
        if bench.was_record_lost and bench.slip.record.is_empty() {
          " This bowl's record is gone, along with any bad taste in it."
        } else {
          " This bowl's record may be missing its latest strips, and any bad taste in them."
        }
      </p>
    }
    <div class="sheet">
      <div>
        <Questions/>
        if bench.asking is none { <Report/> }
        if not bench.slip.record.is_empty() or bench.was_record_lost { <ThisBowl/> }
      </div>
      <aside>
        <div class="pinned">
          <Specimen class="specimen"/>
          <Margin/>
        </div>
      </aside>
    </div>
    <FreshStripDialog/>
    <RemovalDialogs/>
  </main>
}
