// When a generated play starts. Each starts on the half hour, so that many gaps are exactly a
// window.

pub type Slot = Int where 0 <= it <= 6

pub const slot_minutes = 30

pub fn time_of(slot: Slot) -> Text {
  minutes = slot * slot_minutes
  "{minutes / 60}:{(minutes % 60).zero_pad(2)}"
}
