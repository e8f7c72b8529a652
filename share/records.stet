// What people write down about a core and a slide. A form shows the message that follows each
// `where`.
import ./depths { Depth, SamplingStep }

pub type CoreName = Text
  where not it.is_blank() and it.char_count() <= 60, "Enter a name of up to 60 characters."

pub type Note = Text where it.char_count() <= 500, "Keep this to 500 characters."

pub data CoreDetails { name: CoreName, length: Depth, site: Note = "", step: SamplingStep = 0.1 }

pub type SlideLabel = Text where it.char_count() <= 30, "Keep the label to 30 characters."

// The limit is far more than anyone counts on one slide.
pub type Grains = Int where 0 <= it <= 99_999, "Enter a whole number from 0 to 99,999."

// For a field that shows the message itself. A `where` can't name a constant, so a test compares
// them.
pub const grains_message = "Enter a whole number from 0 to 99,999."

pub data Count { key plant_id: Text, grains: Grains }

// An analyst's count sheet for one slide. A plant type that they didn't see needn't have a row.
// The page gives a new slide's sheet a `tally_id` when it's first sent, so that a later save of the
// same tally can be told from another slide.
pub data Sheet {
  depth: Depth,
  counts: List<Count>,
  label: SlideLabel = "",
  note: Note = "",
  tally_id: Int? = none,
}

// The code with which a new slide is refused if its tally already has one.
pub const tally_saved = "tally_saved"

pub type Reason = Text
  where not it.is_blank() and it.char_count() <= 200, "Say why, in up to 200 characters."
