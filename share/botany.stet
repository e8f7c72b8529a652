// How a plant type is described. A form shows the message that follows each `where`.

pub type PlantName = Text
  where not it.is_blank() and it.char_count() <= 30, "Enter a name of up to 30 characters."

pub type LatinName = Text where it.char_count() <= 60, "Keep the Latin name to 60 characters."

pub table Group | label: Str {
  trees         | "Trees"
  shrubs        | "Shrubs and heaths"
  herbs         | "Herbs and grasses"
  aquatics      | "Water plants"
  spores        | "Ferns and mosses"
}

// The key that an analyst presses for each grain, so that they needn't look up from the microscope.
pub type TallyKey = Text
  where it.size == 1 and it[0] is 'a'..='z' | '0'..='9', "Use one lowercase letter or one digit."

pub data PlantDetails {
  name: PlantName,
  latin_name: LatinName = "",
  group: Group = :trees,
  tally_key: TallyKey? = none,
}
