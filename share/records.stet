// What people write down about a core. A form shows the message that follows each `where`.
import ./depths { Depth }

pub type CoreName = Text
  where not it.is_blank() and it.char_count() <= 60, "Enter a name of up to 60 characters."

pub type Note = Text where it.char_count() <= 500, "Keep this to 500 characters."

pub data CoreDetails { name: CoreName, length: Depth, site: Note = "" }
