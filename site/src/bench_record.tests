test "whatever the page saves is restored as it was" (changes: List<Change>) {
  var bench = Bench {}
  for change in changes {
    bench.apply(change)
    expect restore(json.encode(bench)) == bench

    // Most generated ticks are for a check that isn't open yet, so move the slip along.
    if bench.slip.asking() is some(check) { bench.apply(:tick(:cant_tell(check))) }
  }
}
