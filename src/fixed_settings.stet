// The settings that `init` fixes for good, and that all of a store's writers use: its timing ranges
// and its time zone. Their file is named `ranges`, since older versions have only those in it.
import json { Json }
import ./calendar { default_zone }
import ./ranges { Ranges }

// This has the ranges' bounds, since a field of type Ranges would nest them in the file.
pub type FixedSettings { bounds: List<Int>, pub readonly zone: Text = default_zone }
  where bounds.is_sorted()

// The default zone is left out, so that an older version's writers can go on using such a store.
pub FixedSettings is Json {
  is_saved = true
  omits_defaults = true
}

pub fn FixedSettings.new(ranges: Ranges, zone: Str) -> FixedSettings {
  FixedSettings { bounds: ranges.bounds, zone }
}

pub fn FixedSettings.ranges(self) -> Ranges { Ranges { bounds: @bounds } }
