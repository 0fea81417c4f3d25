// The small values that requests carry. Each one's range is part of its type, so it's checked
// once, where it's read.

// The name of a pupil, a town, a group or a lesson, in any alphabet.
pub type Name = Text where is_name(it)

// Spaces and commas separate the parts of a request, and a lone dash is an empty list.
fn is_name(text: Str) -> Bool {
  1 <= text.size <= 64
    and text != "-"
    and text.chars.all(c => c != ',' and not c.is_space() and not c.is_unsafe_to_print())
}

// Lessons are sent in pieces of this many bytes, though a lesson's last piece may be shorter.
pub const piece_size = 65_536

pub type LessonSize = Int where 1 <= it <= 1 << 30  // In bytes.
pub type PieceSize = Int where 1 <= it <= piece_size

// A device's speed or the school's capacity, in pieces an hour. The most is over 100 Gbit/s.
pub type Rate = Int where 0 <= it <= 1_000_000_000

// A SHA-256 hash.
pub type Digest = [u8; 32]

expect ["oksana", "Оксана", "Кам’янське", "алгебра-7/2"].all(text => is_name(text))
expect not ["", "-", "a,b", "a b", "a\u{1b}b"].any(text => is_name(text))
