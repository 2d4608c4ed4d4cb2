fn for_clean_tile(change: Change, celsius: Int) -> Waveform {
  choose(change, Wear {}, Climate.at(celsius), Allowance {})
}

test for_clean_tile {
  :mono_to_mono, 15  => :animation
  :mono_to_mono, 14  => :mono
  :mono_to_mono, 5   => :mono
  :mono_to_mono, 4   => :flash
  :mono_to_mono, -40 => :flash
  :to_mono, 20       => :mono
  :to_four_grays, 20 => :four_grays
  :to_any_gray, 20   => :all_grays
  :to_any_gray, 5    => :all_grays
  :reset, 20         => :flash
}

fn for_worn_text(quick_updates: u16, ghost: u16, celsius: Int) -> Waveform {
  choose(:mono_to_mono, Wear { quick_updates, ghost }, Climate.at(celsius), Allowance {})
}

test for_worn_text {
  15, 0, 20 => :animation
  16, 0, 20 => :flash
  9, 29, 20 => :animation
  9, 30, 20 => :mono
  9, 31, 20 => :all_grays
  9, 32, 20 => :flash
  9, 28, 10 => :mono
  9, 29, 10 => :all_grays
  9, 31, 10 => :flash
}

test "wear builds up until a flash" {
  worn = Wear {}.after(:mono, :to_mono, :cool)
  expect worn == Wear { quick_updates: 1, ghost: 4 }
  expect worn.after(:mono, :unchanged, :cool) == Wear { quick_updates: 2, ghost: 4 }
  expect worn.after(:flash, :unchanged, :cool) == Wear {}
}

test "the largest allowance runs out before a count can overflow" {
  allowance = Allowance { quick_updates: 65_535, ghost: 65_535 }
  wear = each(Wear { quick_updates: 65_535 }, Wear { ghost: 65_535 })
  expect choose(:mono_to_mono, wear, :warm, allowance) == :flash
}

test "times are README's, doubled below 15 degrees and tripled below 5" {
  (celsius, factor) = each((15, 1), (14, 2), (5, 2), (4, 3))
  times = Waveform.all.map(waveform => waveform.time(Climate.at(celsius)).ms())
  expect times == [120, 260, 300, 450, 800].map(ms => ms * factor)
}
