// The maker, who has fallen asleep at her bench. The origin is the bench's top, below her chin.
import ../scene/point { Point, point }
import ./brush { Brush, ink }

const skin = "#e9b48f"
const hair = "#ded9d2"
const cardigan = "#6f4a7d"

// `waking` goes from 0, fast asleep, to 1, sitting up and smiling.
pub fn paint_maker(brush: Brush, waking: F64, seconds: F64) {
  breath = 3.0 * (1.4 * seconds).sin()
  shoulders = -112.0 - 34.0 * waking + breath
  brush.outlined(
    "M-128 0C-130 {shoulders} -70 {shoulders} 0 {shoulders}S130 {shoulders} 128 0Z",
    cardigan,
  )
  brush.fill("M-52 0L-48 {shoulders + 2.0}h14l4 56h60l4-56h14L52 0Z", "#c9a26b")
  head = point(-4.0, -88.0).toward(point(-10.0, -188.0), waking) + point(0.0, breath)
  brush.placed(head, () => paint_head(brush, waking > 0.5), angle: 0.55 - 0.7 * waking)
  paint_forearm(brush, -1.0)
  paint_forearm(brush, 1.0)
  brush.faded(1.0 - 2.0 * waking, () => paint_snores(brush, seconds))
  brush.faded(4.0 * waking - 2.0, () => paint_greeting(brush))
}

fn paint_greeting(brush: Brush) {
  brush.outlined(
    "M-380-312H-110q20 0 20 20v24L-70-232L-112-252H-380q-20 0-20-20v-20q0-20 20-20Z",
    "#fff6e0",
  )
  brush.write("Welcome home!", point(-245.0, -282.0), 27.0, ink)
}

fn paint_head(brush: Brush, is_awake: Bool) {
  brush.stroke("M-42-98L40-68", 6.0, "#e0a53a")
  brush.outlined("M-27-76a27 25 0 1 0 54 0a27 25 0 1 0-54 0", hair)
  brush.outlined("M-60 8C-78-88 78-88 60 8Z", hair)
  brush.outlined("M-52-8C-30-14-8-28 0-42C8-28 30-14 52-8C58 76-58 76-52-8Z", skin)
  for side in [-1.0, 1.0] {
    eye = point(21.0 * side, 6.0)
    brush.disc(point(33.0 * side, 27.0), 9.0, "rgb(225 95 85 / 0.4)")
    brush.disc(eye, 16.0, "rgb(255 255 255 / 0.3)")
    brush.ring(eye, 16.0, 3.0, "#8a5a24")
    if is_awake {
      brush.oval(eye + point(-5.0, 1.0), 4.5, 6.0, ink)
    } else {
      brush.stroke("M{eye.x - 8.0} 5q8 8 16 0", 3.0, ink)
    }
  }

  brush.stroke("M-5 4Q0 0 5 4M-5 25Q0 30 5 25", 3.0, "#8a5a24")
  if is_awake {
    brush.fill("M-16 35Q0 39 16 35Q10 50 0 50T-16 35Z", "#7a2420")
  } else {
    brush.oval(point(0.0, 41.0), 5.0, 4.0, "#7a2420")
  }
}

fn paint_forearm(brush: Brush, side: F64) {
  sleeve = [point(122.0 * side, -22.0), point(44.0 * side, -20.0)]
  brush.oval(point(16.0 * side, -16.0), 28.5, 17.5, ink)
  brush.oval(point(16.0 * side, -16.0), 26.0, 15.0, skin)
  brush.line(sleeve, 45.0, ink)
  brush.line(sleeve, 40.0, "#845b93")
}

fn paint_snores(brush: Brush, seconds: F64) {
  for number in 0..3 {
    age = (seconds / 4.5 + F64(number) / 3.0).floor_mod(1.0)
    at = point(-70.0 - 70.0 * age + 9.0 * (9.0 * age).sin(), -130.0 - 130.0 * age)
    brush.faded(3.0 * age * (1.0 - age), () => brush.write("z", at, 20.0 + 24.0 * age, "#fbeed0"))
  }
}
