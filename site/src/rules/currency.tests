import ./samples { design_of }

expect Stock.moon.kind().design.hertz() == 2241
expect design_of(44, 32, :gold, :milled).hertz() == 1698
expect design_of(30, 32, :silver, :milled).hertz() == 4822
expect design_of(20, 12, :tin, :faceted).hertz() == 3795
expect design_of(50, 40, :silver, :smooth).hertz() == 2170
expect design_of(24, 26, :bronze, :milled).hertz() == 7994
expect design_of(24, 34, :silver, :milled).hertz() == 8005

// This works in whole numbers, so it would notice a float that fell on the wrong side of a limit.
test "every size in every metal has its exact pitch, and is playable just up to 8,000 Hz" {
  speeds = [2500, 3750, 3500, 4900, 2030, 2680]
  for diameter in 20..=50 by 2 {
    for gauge in 12..=40 by 2 {
      for i, metal in Metal.all {
        (above, below) = (1265 * gauge * speeds[i], 100 * (diameter / 2).pow(2))
        design = design_of(diameter, gauge, metal, :smooth)
        expect design.is_playable() == (above <= 8000 * below)
        expect (2 * above + below) / (2 * below) == design.hertz()
      }
    }
  }
}
