// The small peculiarities that the surveyor remembers a sea pig by.

// What a habit takes for granted: that the sea pig ate a word, or that it once walked with at least
// one other, or at least two.
pub type Premise = nothing | meal | one_companion | two_companions

// A sea pig may come to lead or to walk alone, and herdmates may share a habit. So none says what
// was always so, or what was true of nobody else.
pub table Habit | premise: Premise | text: Str {
  leftward      | :one_companion   | "Walked a little to the left of the others."
  lagging       | :one_companion   | "Was often last, and seemed to prefer it."
  pausing       | :nothing         | "Stopped often, as if remembering something."
  pink          | :nothing         | "Was pinker than most."
  stray_leg     | :nothing         | "Had a leg that went its own way."
  cucumber      | :nothing         | "Once stood on a sea cucumber for a month, and was forgiven."
  middle        | :two_companions  | "Liked to be in the middle."
  detours       | :nothing         | "Went round things that could have been stepped over."
  bowing        | :nothing         | "Bowed to sponges."
  clear         | :nothing         | "Was so clear that the lamp shone straight through."
  serious       | :nothing         | "Faced the current with great seriousness."
  neat          | :nothing         | "Left unusually neat footprints."
  rolled        | :nothing         | "Was once rolled over by an eddy, and continued as if it had been the plan."
  unhurried     | :nothing         | "Never hurried, even by local standards."
  waving        | :nothing         | "Waved both front feelers at anything new, and at some things twice."
  lamp          | :nothing         | "Followed my lamp for a whole evening."
  mistaken      | :nothing         | "Was often mistaken for a relative."
  leaning       | :one_companion   | "Leaned on whoever was nearest."
  chewing       | :meal            | "Chewed for a long time."
  snail         | :nothing         | "Carried a small snail about, and never brought it up."
  stones        | :nothing         | "Could not pass a stone without touching it."
  round         | :nothing         | "Was round, even for a sea pig."
  waiting       | :one_companion   | "Waited for stragglers, usually in their way."
  listening     | :nothing         | "Gave an impression of listening."
  sleeping      | :nothing         | "Slept standing up, or else was thinking."
  following     | :one_companion   | "Liked to step in the footprints of others."
  brave         | :nothing         | "Was afraid of nothing except brittle stars."
  ordinary      | :nothing         | "Had no peculiarities that I could find, and I grew fond of that."
}
