// Checks that the reports of made-up farms account for every spoiled bag.
import ./printed { in_words, names_to_pull, unwrapped, words_after_colon }
import ./report
import ./tangled

test "every spoiled bag is in the summary, and is either to be pulled or counted at the end" {
  is_dated = each(false, true)
  for seed in 0..300 {
    tangle = tangled.patternless_or_dated(seed, is_dated)
    text = report.trace(tangle.load())
    everything = Set.of(tangle.made.map(batch => batch.name))
    expect unwrapped(text).cut(':').1?.starts_with(" {in_words(tangle.bags_in(everything))}")
      == true
    others = tangle.bags_in(everything.difference(Set.of(names_to_pull(text))))
    if others.spoiled > 0 {
      expect unwrapped(text).contains("Bags that no suspect exposed: {in_words(others)}")
    }
  }
}

fn spoiled_count(paragraph: Str) -> Int {
  words_after_colon(paragraph)[0].to_int() else panic("the paragraph has no count")
}

test "each spoiled bag is counted exactly once below the summary" {
  is_dated = each(false, true)
  for seed in 0..1000 {
    tangle = tangled.often_lightly_spoiled(seed, is_dated)
    text = report.trace(tangle.load())
    spoiled = tangle.made.filter(batch => batch.bags.spoiled > 0).map(batch => batch.name)
    var counted = List<Text>()
    for section in text.split_text("\n\n") {
      batches = if ["OUTBREAK", "LEAD", "Other spoiled"].any(start => section.starts_with(start)) {
        words_after_colon(section).filter(word => tangle.made.any(batch => batch.name == word))
      } else if section.starts_with("Bags that no suspect exposed") {
        spoiled.filter(name => not names_to_pull(text).has(name))
      } else {
        continue
      }

      expect spoiled_count(section) == tangle.bags_in(Set.of(batches)).spoiled
      counted += batches
    }

    expect counted.sorted() == spoiled.sorted()
  }
}
