// Works out what each pixel of a window shows, without choosing any colors.

import ./depth { Depth }

pub data View {
  // One for each column of pixels.
  depths: List<Depth>,
  // How many reads cover some of the window, whether or not they're in a row that's shown.
  read_count: Int,
}
