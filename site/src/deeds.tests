// What can happen to a tab in a random run.
import random
import test_tabs { BrowserTab, css }
import ./helpers {
  answer, asked, back_out, change_to, dip, pass_over, pass_over_to, plant_save, ticked,
}

pub type Deed =
  | pass_one
  | pass_four
  | tick_box
  | spoil
  | burn
  | choose_milk
  | switch_chocolate
  | reload
  | back_out
  | dip
  | garble
  | erase

const mixed_deeds: List<Deed> = [
  :pass_four, :tick_box, :choose_milk, :reload, :back_out, :dip, :garble, :erase,
]

// Half her deeds are to go on, so that she often gets as far as spoiling a strip.
pub fn draw_deed(edit rng: random.Rng) -> Deed {
  if rng.below(2) == 0 { Deed.pass_four } else { mixed_deeds[rng.below(mixed_deeds.size)] }
}

// `pick` says which box to tick.
pub fn act(tab: BrowserTab, deed: Deed, pick: Int = 0) {
  match deed {
    :pass_one if not asked(tab).is_empty() => pass_over(tab, 1)
    :spoil if ticked(tab).size < 5 => pass_over_to(tab, :rub)
    :burn if not asked(tab).is_empty() => {
      pass_over_to(tab, :melt)
      answer(tab, ["Burnt"])
    }
    // If it's too late for one of those three, she still changes the slip.
    :pass_one | :spoil | :burn | :switch_chocolate =>
      tab.click(if tab.is_checked("White") { "Dark" } else { "White" })
    :pass_four => for _ in 0..4 {
      if not asked(tab).is_empty() { pass_over(tab, 1) }
    }
    :tick_box => {
      labels = tab.texts(css(".signs b"))
      change_to(tab, labels[pick % labels.size])
    }
    :choose_milk => tab.click("Milk")
    :reload => tab.reload()
    :back_out => back_out(tab)
    :dip => dip(tab)
    :garble => plant_save(tab, "garbled")
    :erase => plant_save(tab, none)
  }
}
