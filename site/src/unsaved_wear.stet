// If the browser won't save that a strip is spoiled, the tab's address says so. A reload keeps that
// even where there's no storage at all.
import router

pub fn mark(strip_number: Int) { router.replace("#spoiled-{strip_number}") }

pub fn clear() {
  if marked_strip() is none { return }

  (address, _) = router.url.cut('#')
  router.replace(Href.on_this_site(address) else "#")
}

// An earlier strip counts too, since starting the marked one may not have been saved either.
pub fn covers(strip_number: Int) -> Bool {
  marked_strip() is some(marked) and strip_number <= marked
}

fn marked_strip() -> Int? { router.fragment().strip_prefix("spoiled-")?.to_int() }
