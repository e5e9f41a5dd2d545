import ./traits { UnknownTrait }

expect parse_clues("teeth spine tail") == [:teeth, :spine, :tail]
expect parse_clues("") == []
expect parse_clues("teeth wings tail") fails UnknownTrait { word: "wings" }

expect preview([:teeth, :spine, :pocket])
  == [
    "  after teeth: baby, cat, dog, clock, comb, fork and 4 more",
    "  after spine: baby, cat, dog, comb, knife, saw",
    "  after pocket: comb, knife",
  ].join("\n")
