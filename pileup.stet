// Packs aligned DNA reads into rows, and draws their mismatches, gaps and insertions at any zoom.
//
// Add reads to a Reads, pack them once with Pileup.new, and then draw or view any Window.

pub module

import ./core/depth
import ./core/differences
import ./core/letter
import ./core/paint
import ./core/picture
import ./core/reads
import ./core/rows
import ./core/stack
import ./core/style
import ./core/view
import ./core/window

pub type Base = reads.Base
pub type Change = reads.Change
pub type Edit = reads.Edit
pub type Reads = reads.Reads
pub type BadRead = reads.BadRead

pub type Pileup = stack.Pileup
pub type Spacing = rows.Spacing
pub type Difference = differences.Difference
pub type Letter = letter.Letter

pub type Window = window.Window
pub type Sort = window.Sort
pub type BadWindow = window.BadWindow
pub type View = view.View
pub type Depth = depth.Depth
pub type Run = view.Run

pub type Reference = paint.Reference
pub type Style = style.Style
pub type Colors = style.Colors
pub type Picture = picture.Picture
pub type Color = picture.Color
