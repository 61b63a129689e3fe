// Opening the page in a tab.
import test_tabs { BrowserTab, open_blank_tab, wait }
import ../rules/world { World }
import ./saves { text_of }
import ./window { Phone, window_of }

// These go from the quickest to the slowest, so take the first that will do.
pub type Gpu =
  // The clock only moves by skipping, and the map only takes keys.
  | no_gpu
  // Frames run, so the plain plays and takes the pointer. Nothing is drawn until `draw_after`.
  | gpu_not_drawing
  // The picture is drawn too, in software.
  | gpu_drawing

// The page finds `save`, or else whatever the browser's other tabs have left. With a GPU and no
// save it's paused at once, so that the test decides when time passes. The window is 1280 by 800,
// or 1100 by 700 if it's drawn.
pub fn open_page(
  gpu: Gpu,
  save: Text? = none,
  size: (Int, Int)? = none,
  has_touch_screen: Bool = false,
  browser: Str = "tab",
) -> BrowserTab {
  tab = open_blank_tab(browser: browser)
  if has_touch_screen { tab.add_touch_screen() }
  if gpu != :no_gpu { tab.add_gpu() }
  if gpu == :gpu_not_drawing { tab.set_gpu_drawing(false) }
  (width, height) = size else (if gpu == :gpu_drawing { (1100, 700) } else { (1280, 800) })
  tab.resize(width, height)
  tab.set_frame_rate(4)
  if save is some(text) { tab.store(:local, "plain", text) }
  tab.visit("/")
  if gpu == :no_gpu { return tab }

  if save is none { tab.click("Pause") }
  wait(if gpu == :gpu_drawing { 600ms } else { 1s })
  tab
}

// The same with a touch screen, for the steps in window.tests.
pub fn open_phone(gpu: Gpu, world: World, width: Int, height: Int) -> Phone {
  tab = open_page(gpu, save: text_of(world), size: (width, height), has_touch_screen: true)
  Phone { tab, window: window_of(width, height) }
}
