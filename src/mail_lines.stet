// What the two parts of the morning mail share.
import time { Date }
import unicode

// Each part lists this many leaks, and counts the rest.
pub const max_listed = 20

pub data LeakLine { id: Int, grade: Int, deadline: Date, segment: Str, location: Str, crew: Str }

pub fn LeakLine.text(self) -> Text {
  "Leak {@id}, grade {@grade}, due {@deadline}: {@segment}, {@location} ({@crew})\n"
}

// Crews are sorted by this. Case only decides between names that are otherwise the same.
pub fn crew_order(name: Str) -> (Text, Text) { (unicode.lower(name), name) }
