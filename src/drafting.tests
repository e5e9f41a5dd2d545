expect parse_clues("teeth spine tail") == [:teeth, :spine, :tail]
expect parse_clues("") == []
expect parse_clues("teeth wings tail") fails UnknownTrait { word: "wings" }

expect preview([:teeth, :spine, :pocket])
  == [
    "  after teeth: baby, cat, dog, clock, comb, fork and 4 more",
    "  after spine: baby, cat, dog, comb, knife, saw",
    "  after pocket: comb, knife",
  ].join("\n")

expect explain_refusal(:comb, [:purr], :untrue(:purr))
  == "Refused: \"I purr.\" isn't true of the comb."

expect explain_refusal(:comb, [:teeth, :spine, :pocket], :also_fits(:knife)) == """
  Refused: that also fits the knife.
    I have teeth (if it's for bread).
    I have a spine (the blunt edge).
    I fit in a pocket (if it's a penknife).
  These would rule it out: tail
  """
