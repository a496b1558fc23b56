// The tests of the whole command are in command/, by subject. These are of main's own helpers.
import server/scenarios
import ./scene { Frames }

// Takes these steps on a simulated machine, where a command runs the real main.
pub fn with_tool(steps: fn()) { scenarios.run(main, autostart: false, steps) }

test "the views of any loop sort in order, and a later run knows them" (frames: Frames, pick: u32) {
  frame = each(0, Int(pick) % frames, frames - 1)
  first: List<Text> = [view_name(0, frames)]
  expect stale_views(first, if frames <= 1000 { 1001 } else { 1 }) == first
  if frame > 0 {
    expect view_name(frame - 1, frames) < view_name(frame, frames)
  }
}

test "if the removal of old views is cut short, the next run finishes it" {
  names = List.filled_by(6, frame => view_name(frame, 6))
  stale = stale_views(names, 2)
  done = each(0..=4)
  expect stale_views(names.filter(name => not stale[..done].has(name)), 2) == stale[done..]
}
