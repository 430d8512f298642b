test "a warning gives the rack, the degrees and the time of day" {
  breakaway = Breakaway { rack: 137, sensors: [548], first_sample: 849, deviation: -252 }
  expect warning(breakaway)
    == "rack 137 is up to 2.5 °C cooler than its companions suggest, from 14:09"
}
