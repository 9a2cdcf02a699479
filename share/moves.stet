// Whether a note in `chapter` is left behind by another that's moved. A move back leaves nothing.
pub fn is_left_behind(chapter: Int, from: Int, to: Int) -> Bool { from < to and chapter < to }
