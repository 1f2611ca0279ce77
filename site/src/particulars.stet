// The boxes at the head of the slip.
import widgets/relative_time { RelativeTime }
import ./bench
import ./chocolate { Chocolate }

pub view Particulars() {
  <div class="particulars">
    <div role="radiogroup" aria-label="Chocolate">
      <p class="caption">"Chocolate"</p>
      <div class="kinds">
        for kind in Chocolate.all {
          <label>
            <input
              type="radio"
              name="chocolate"
              checked={bench.chocolate == kind}
              on.change={bench.choose(kind)}
            />
            {kind.title}
          </label>
        }
      </div>
    </div>
    <div class="meanwhile">
      <p class="caption">"While you answer"</p>
      <p class="hold">
        "Stir the bowl now and then, and hold it at " <b>{bench.chocolate.working.in_both()}</b>
      </p>
    </div>
    if bench.dipped_at is some(moment) {
      <div>
        <p class="caption">"Dipped"</p>
        <RelativeTime at={moment} is_past={true}/>
      </div>
    }
  </div>
}
