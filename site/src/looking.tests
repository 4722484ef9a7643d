// Helpers for the tests that open the page, read its words and look at its picture.
import shading { Vec2, vec2 }
import test_tabs { BoundingBox, BrowserTab, TestColor, css, open_blank_tab, wait }
import ./kernel { Grade }
import ./layout { Layout, plate_for, plate_radius }
import ./stage

pub fn open_kitchen(width: Int = 800, height: Int = 620, has_touch: Bool = false) -> BrowserTab {
  tab = open_blank_tab()
  if has_touch { tab.add_touch_screen() }
  tab.add_gpu()
  tab.resize(width, height)
  tab.visit("/")
  tab.set_frame_rate(15)
  let_pass(tab, 0s)
  tab
}

// Drawing is slow in software, so only the last frames are drawn.
pub fn let_pass(tab: BrowserTab, time: Duration) {
  tab.set_gpu_drawing(false)
  wait(time)
  tab.set_gpu_drawing(true)
  wait(140ms)
  tab.set_gpu_drawing(false)
}

// Starts a handful with the flame off, and waits for the scoop to go.
pub fn start_cold_handful(tab: BrowserTab) {
  tab.click("Handful")
  tab.type("Flame", "0")
  wait(4s)
}

// Cooks more than the bowl can take, of the kind that's chosen, and waits for its plates.
pub fn serve_overfull_bowl(tab: BrowserTab) {
  tab.click("Too much")
  tab.type("Flame", "100")
  tab.click("Lid on")
  wait(8s)
  for _ in 0..4 {
    tab.click("Shake")
    wait(3s)
  }

  tab.click("Serve")
  wait(13s)
  expect has_plates(tab)
}

// ## The words

// The figures for Pan, Bowl, Floor, Scoop, Popped and Heat.
pub fn counts(tab: BrowserTab) -> List<Text> { tab.texts(css(".counts dd")) }

pub fn numbers_in(texts: [Text]) -> List<Int> { texts.filter_map(text => text.to_int()) }

pub fn advice(tab: BrowserTab) -> Text { tab.texts(css(".advice")).join("") }

// The size and the kind whose buttons are marked.
pub fn marked(tab: BrowserTab) -> List<Text> { tab.texts(css(".segmented [aria-pressed=true]")) }

pub fn has_plates(tab: BrowserTab) -> Bool {
  shown = tab.count(css(".results"))
  expect shown <= 1
  shown == 1
}

pub const finish_for_me = "Finish for me"

// The button and the advice have to agree.
pub fn is_finishing(tab: BrowserTab) -> Bool {
  is_marked = tab.attribute(finish_for_me, "aria-pressed") == "true"
  expect is_marked == (advice(tab) == "The cook is finishing your batch.")
  is_marked
}

// ## The picture

// The pixel of the canvas that shows a point of the stage. `pulled_back` is how far the picture has
// pulled back for Serve, from 0 to 1.
pub fn pixel_of(tab: BrowserTab, x: F32, y: F32, pulled_back: F32 = 0) -> (F64, F64) {
  canvas = tab.bounding_box(css("canvas"))
  camera = stage.pulled_back(F32(canvas.width / canvas.height), pulled_back)
  share = (vec2(x, y) - camera.top_left) / camera.size
  (F64(share.x) * canvas.width, F64(share.y) * canvas.height)
}

pub fn color_at(tab: BrowserTab, x: F32, y: F32) -> TestColor {
  (column, row) = pixel_of(tab, x, y)
  tab.color_at(css("canvas"), column, row)
}

pub fn drag(tab: BrowserTab, from: Vec2, to: Vec2) {
  (start, end) = (pixel_of(tab, from.x, from.y), pixel_of(tab, to.x, to.y))
  tab.point_at(css("canvas"), start.0, start.1)
  tab.pointer_down()
  tab.point_at(css("canvas"), end.0, end.1)
}

pub fn tap(tab: BrowserTab, at: Vec2) {
  drag(tab, at, at)
  tab.pointer_up()
}

// How many of twelve points along a line have a color that passes the test.
pub fn count_along(tab: BrowserTab, from: Vec2, to: Vec2, test: fn(TestColor) -> Bool) -> Int {
  var count = 0
  for k in 0..12 {
    point = from.mix(to, F32(k) / 11)
    if test(color_at(tab, point.x, point.y)) { count += 1 }
  }

  count
}

pub fn is_popcorn(color: TestColor) -> Bool { color.r > 195 and color.g > 170 and color.b > 115 }

pub fn is_golden(color: TestColor) -> Bool { color.r > 150 and color.g > 90 and color.b < 90 }

pub fn is_copper(color: TestColor) -> Bool {
  color.r > 170 and color.r > color.g + 50 > color.b + 65
}

pub fn is_red(color: TestColor) -> Bool { color.r > 70 and color.r > 2 * max(color.g, color.b) }

pub fn is_purple(color: TestColor) -> Bool { color.b > color.g + 40 and color.r > color.g + 15 }

pub fn is_steel(color: TestColor) -> Bool { color.b > 130 and (color.r - color.b).abs() < 25 }

pub fn is_flame(color: TestColor) -> Bool { color.r > 240 and color.g > 150 and color.b < 150 }

pub fn is_smoky(color: TestColor) -> Bool { 70 < color.r < 160 and (color.r - color.b).abs() < 25 }

// ## Where things are in the window

pub fn is_within(inner: BoundingBox, outer: BoundingBox) -> Bool {
  outer.x <= inner.x
    and inner.x + inner.width <= outer.x + outer.width + 0.5
    and outer.y <= inner.y
    and inner.y + inner.height <= outer.y + outer.height + 0.5
}

// The square round each plate, in the window.
pub fn plate_boxes(tab: BrowserTab) -> List<BoundingBox> {
  canvas = tab.bounding_box(css("canvas"))
  aspect = F32(canvas.width / canvas.height)
  camera = Layout(aspect).camera(aspect)
  pixels = F32(canvas.width) / camera.size.x
  Grade.all.map(grade => {
    plate = plate_for(Layout(aspect), grade)
    radius = plate_radius * plate.scale
    (corner, across) =
      ((plate.center - radius - camera.top_left) * pixels, F64(2 * radius * pixels))
    BoundingBox {
      x: canvas.x + F64(corner.x),
      y: canvas.y + F64(corner.y),
      width: across,
      height: across,
    }
  })
}
