// If the browser won't save that a strip is spoiled, the tab's address says so. A reload keeps that
// even where there's no storage at all.
import router

// The strip that was saved when unsaved work spoiled it or a later one. If another tab starts a
// strip, that one is fresh, whatever number this tab had got to.
var last_spoiled: Int? = none

pub fn remember(saved_strip: Int) { @last_spoiled = saved_strip }

pub fn forget() { @last_spoiled = none }

pub fn may_have_spoiled(strip_number: Int) -> Bool {
  @last_spoiled is some(last) and strip_number <= last
}

pub fn mark(strip_number: Int) { router.replace("#spoiled-{strip_number}") }

pub fn clear() {
  if marked_strip() is none { return }

  (address, _) = router.url.cut('#')
  router.replace(Href.on_this_site(address) else "#")
}

// An earlier strip counts too, since starting the marked one may not have been saved either.
pub fn covers(strip_number: Int) -> Bool {
  marked_strip() is some(marked) and strip_number <= marked
}

fn marked_strip() -> Int? { router.fragment().strip_prefix("spoiled-")?.to_int() }
