// What a fish looks like, which is all that the pike or another fish can know about it.

// Each coat has its own color and its own pattern, so that either is enough to tell it by.
pub table Coat | label: Str | pattern: Str {
  coral        | "Coral"    | "white bands"
  gold         | "Gold"     | "dark bars"
  azure        | "Azure"    | "one bright stripe"
  violet       | "Violet"   | "pale chevrons"
  pearl        | "Pearl"    | "two dark stripes"
}

pub table Build | label: Str {
  small         | "Small"
  medium        | "Medium"
  large         | "Large"
}

pub data Look { coat: Coat, build: Build }
