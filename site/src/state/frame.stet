// Which part of the contour the graph shows.
import ../drawing/plot { plot_of }
import ./loupe

pub const most_zoom = 64.0

pub var zoom = 1.0

// The share of the contour that's scrolled off to the left.
pub var start = 0.0

pub live plot = plot_of(loupe.strand.profile, @start, @zoom)
pub live last_start = 1.0 - 1.0 / @zoom

pub fn scroll_to(share: F64) { @start = share.clamp(0.0, @last_start) }

// Zooms so that what's at `pivot`, a share of the graph's width, stays there.
pub fn zoom_by(factor: F64, pivot: F64) {
  held = @start + pivot / @zoom
  @zoom = (@zoom * factor).clamp(1.0, most_zoom)
  scroll_to(held - pivot / @zoom)
}

pub fn show_whole_contour() { (@zoom, @start) = (1.0, 0.0) }

pub fn center_on_loupe() {
  scroll_to(F64(loupe.place.distance) / F64(loupe.strand.profile.length) - 0.5 / @zoom)
}

task keep_the_loupe_in_sight {
  restart on loupe.place

  if not @plot.shows(loupe.place.distance) { center_on_loupe() }
}
