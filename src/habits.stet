// The small peculiarities that the surveyor remembers a sea pig by.

// What a habit takes for granted: that the sea pig ate a word, that it walked with another, or that
// it walked with at least two others.
pub type Premise = nothing | meal | company | crowd

// A sea pig may come to lead or to walk alone, and herdmates may share a habit. So none says what
// was always so, or what was true of nobody else.
pub table Habit | premise: Premise | text: Str {
  leftward      | :company         | "Walked a little to the left of the others."
  lagging       | :company         | "Was often last, and seemed to prefer it."
  pausing       | :nothing         | "Stopped often, as if remembering something."
  pink          | :nothing         | "Was pinker than most."
  stray_leg     | :nothing         | "Had a leg that went its own way."
  cucumber      | :nothing         | "Once stood on a sea cucumber for a month, and was forgiven."
  middle        | :crowd           | "Liked to be in the middle."
  detours       | :nothing         | "Went round things that could have been stepped over."
  bowing        | :nothing         | "Bowed to sponges."
  clear         | :nothing         | "Was so clear that the lamp shone straight through."
  serious       | :nothing         | "Faced the current with great seriousness."
  neat          | :nothing         | "Left unusually neat footprints."
  rolled        | :nothing         | "Was once rolled over by an eddy, and continued as if it had been the plan."
  unhurried     | :nothing         | "Never hurried, even by local standards."
  waving        | :nothing         | "Waved both front feelers at anything new, and at some things twice."
  lamp          | :nothing         | "Followed my lamp for a whole evening."
  mistaken      | :nothing         | "Was often mistaken for a relative."
  leaning       | :company         | "Leaned on whoever was nearest."
  chewing       | :meal            | "Chewed for a long time."
  snail         | :nothing         | "Carried a small snail about, and never brought it up."
  stones        | :nothing         | "Could not pass a stone without touching it."
  round         | :nothing         | "Was round, even for a sea pig."
  waiting       | :company         | "Waited for stragglers, usually in their way."
  listening     | :nothing         | "Gave an impression of listening."
  sleeping      | :nothing         | "Slept standing up, or else was thinking."
  following     | :company         | "Liked to step in the footprints of others."
  brave         | :nothing         | "Was afraid of nothing except brittle stars."
  ordinary      | :nothing         | "Had no peculiarities that I could find, and I grew fond of that."
}
