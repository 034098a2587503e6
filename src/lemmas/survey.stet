// Lemmas about the steps of a walk, for a survey's rows.
part of survey

proof fn earlier_steps_stay(steps: [Step], step: Step) {
  claim every count in 0..=steps.size {
    depth_after(steps + [step], count) == depth_after(steps, count)
  }
}

proof fn steps_join(steps: [Step], start: Int, middle: Int, end: Int) {
  require 0 <= start <= middle <= end <= steps.size
  claim links_in(steps[start..end]) == links_in(steps[start..middle]) + links_in(steps[middle..end])
  claim is_all_read(steps[start..end])
    == (is_all_read(steps[start..middle]) and is_all_read(steps[middle..end]))
}
