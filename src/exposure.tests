// Reads the exposure lists and the list to pull back from the reports of made-up farms.
import ./exposure_checks { check_exposure_list }
import ./printed { in_figures, names_to_pull, read_outbreaks }
import ./report
import ./tangled

test "each suspect's list has all that it exposed, and the list to pull has them all" {
  is_dated = each(false, true)
  for seed in 0..300 {
    tangle = tangled.patternless_or_dated(seed, is_dated)
    text = report.trace(tangle.load())
    var to_pull = Set<Text>()
    for outbreak in read_outbreaks(text) {
      for row in outbreak.ranking {
        expect row.counts == in_figures(tangle.bags_in(tangle.exposed(row.name)))
      }

      for suspect in outbreak.suspected() {
        check_exposure_list(tangle, outbreak, suspect)
        to_pull.add_all(tangle.exposed(suspect.name))
      }
    }

    expect names_to_pull(text).sorted() == to_pull.keys().sorted()
  }
}
