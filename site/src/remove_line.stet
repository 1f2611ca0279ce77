// Taking a line out of the bowl's record.
import widgets/dialog
import ./bench
import ./record { Strip, must_stay }

// The line that she was last asked about, while it's still in the record.
var named: Strip? = none

// The number of a strip that she has just been refused.
var refused: Int? = none

pub view RemoveButton(strip: Strip) {
  <button class="small" aria-label="Remove strip {strip.number}" on.click={offer_removal(strip)}>
    "Remove"
  </button>
}

action offer_removal(strip: Strip) {
  skip if running

  if not must_stay(bench.slip.record, strip) {
    @named = strip
    is_sure = await dialog.confirm(
      "Remove strip {strip.number}?",
      accept: "Remove it",
      decline: "Keep it",
      is_destructive: true,
    )
    if not is_sure or @named is none { return }
    bench.remove_line(strip)
  }

  // Another tab may have left the doubt resting on this line while she was being asked.
  if must_stay(bench.slip.record, strip) { @refused = strip.number }
}

// The numbers start again if the slip is lost, so a later line could be just like one that has
// gone.
task forget_a_line_that_has_gone {
  run while @named is some(strip) and not bench.slip.record.has(strip)

  @named = none
}

pub view RemovalDialogs() {
  <dialog.ConfirmDialog/>
  if @refused is some(number) {
    <dialog.AlertDialog
      class="confirm"
      aria-label="Strip {number} has to stay for now"
      aria-describedby="why-it-stays"
      on.close={@refused = none}
    >
      <h2>"Strip {number} has to stay for now"</h2>
      <p id="why-it-stays">
        "It tasted wrong, and without it this bowl could pass untasted. You can remove it once a later strip is in the record with a clean melt."
      </p>
      <div class="confirm-buttons"><button on.click={@refused = none}>"Keep it"</button></div>
    </dialog.AlertDialog>
  }
}
