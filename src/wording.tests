expect first_names([:cat, :dog, :egg], 2) == "cat, dog and 1 more"
expect first_names([:cat, :dog], 2) == "cat, dog"

expect why_unfair(:comb, [:purr], :untrue(:purr)) == "Refused: \"I purr.\" isn't true of the comb."

expect why_unfair(:comb, [:teeth, :spine, :pocket], :also_fits(:knife)) == """
  Refused: that also fits the knife.
    I have teeth (if it's for bread).
    I have a spine (the blunt edge).
    I fit in a pocket (if it's a penknife).
  These would rule it out: tail
  """
