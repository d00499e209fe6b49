// Windows that are too large.

import pileup { BadWindow, Picture, Pileup, Reference, Style, View, Window }
import tasks
import ./samples { Read, pileup_of }

// A refusal comes at once, so it needs next to no memory. A call that takes more fails its test.
const little_memory = tasks.Limits { memory: 1 << 20 }

fn view(stack: Pileup, window: Window) -> View {
  tasks.isolated(limits: little_memory, () => stack.view(window))
}

fn draw(stack: Pileup, window: Window, style: Style = Style {}) -> Picture {
  tasks.isolated(limits: little_memory, () => stack.draw(window, Reference { letters: "" }, style))
}

// Reads that all run from 0 to 150, so each has a row of its own.
fn amplicon(read_count: Size) -> Pileup {
  pileup_of(List.filled(read_count, Read { start: 0, end: 150 }))
}

test "a window over 16,777,216 pixels wide is refused" {
  window = Window { start: 0, end: 150, width: each(16_777_217, 2_147_483_647, Int.max_value()) }
  expect view(amplicon(1), window) fails :bad_width
  expect draw(amplicon(1), window) fails :bad_width
  expect "{BadWindow.bad_width}" == "the window's width isn't from 1 to 16777216 pixels"
}
