// Puts the whole picture together, from the back to the front.
import ../rules/board { Board }
import ../rules/climb { Climb }
import ../rules/lights { Choice }
import ../rules/pose { Limb, Pose }
import ../rules/spools { Spool }
import ../rules/wall { Wall }
import ../scene/camera { Frame, bench_y }
import ../scene/figure { Figure }
import ../scene/point { center_of }
import ../scene/scene { Scene }
import ./air { paint_confetti, paint_dust, paint_gloom }
import ./bench { paint_bench }
import ./brush { Brush }
import ./furniture { paint_prop }
import ./ghost { paint_ghost }
import ./pegs {
  paint_choice, paint_held, paint_letter, paint_peg_shadows, paint_pegs, paint_plain_peg,
}
import ./puppet { Mood, color_of, paint_grip, paint_puppet }
import ./room { paint_room }
import ./thread { hanging_place, paint_hanging, paint_rays, paint_worn, rays_clearance }

const confetti_seconds = 5.0

// The puppet fades to this while there's a draft.
const receded_opacity = 0.16

// The ghost's fade only ever nears 0, so it's left out once it's this faint.
const faintest_ghost = 0.01

// What the picture tells the player about the draft.
pub data Cues {
  choices: List<Choice>,
  glowing: List<Spool>,
  previewed: List<Spool>,
  is_worried: Bool,
}

pub fn paint_picture(
  brush: Brush,
  frame: Frame,
  wall: Wall,
  climb: Climb,
  scene: Scene,
  cues: Cues,
) {
  (figure, board) = (scene.performer.figure(), wall.board)

  // The wall is at the back, so the puppet climbs in front of its pegs.
  paint_workshop(brush, frame, wall, scene)
  paint_peg_shadows(brush, frame, board)
  paint_pegs(brush, frame, board)

  // The puppet recedes as its ghost comes out, so that the two aren't confused.
  brush.faded(1.0 - (1.0 - receded_opacity) * scene.ghost_opacity, () => {
    for cord in scene.cords { brush.line(cord.points(), 2.4, "#efe6cf") }
    paint_puppet(brush, figure, scene.head, mood_of(climb, scene, cues))
    paint_spools_on(brush, figure, climb.pose(), scene.worn, board)
  })

  // The ghost goes over the puppet. A player who's spelling has to read the letters behind them
  // both, so the pegs are painted again on top.
  if scene.ghost_opacity > faintest_ghost {
    brush.faded(scene.ghost_opacity, () => {
      paint_ghost(brush, scene.ghost, scene.ghost_head, cues.is_worried)
      paint_spools_on(brush, scene.ghost, climb.ghost, scene.worn + cues.previewed, board)
    })

    brush.faded(pegs_in_front(scene), () => paint_pegs(brush, frame, board))
  }

  // The spools that are left go over both bodies, which would otherwise hide them.
  paint_spools_on_wall(brush, wall, scene, cues)

  // Mittens and boots cover the pegs that they hold, so they come after every plain peg. They fade
  // out as the pegs come to the front.
  brush.faded(1.0 - pegs_in_front(scene), () => paint_grips(brush, figure, board))

  // The pegs that matter for the next letter go over all of that, so that no limb hides them.
  if not climb.draft.is_empty() { paint_ghost_holds(brush, climb) }
  for choice in cues.choices {
    paint_choice(brush, choice, color_of(climb.ghost.next), scene.seconds)
  }

  // Confetti is in the air, in front of everything.
  if climb.is_finished() and 0.0 < scene.seconds_home < confetti_seconds {
    letters = climb.words().join("")
    opacity = confetti_seconds - scene.seconds_home
    brush.faded(opacity, () => paint_confetti(brush, figure.chest(), letters, scene.seconds_home))
  }
}

// How far the pegs have come in front of the two bodies, from 0 to 1. They come twice as fast as
// the ghost, so the letters are solid by the time that it's half there, and it never dims them for
// long.
fn pegs_in_front(scene: Scene) -> F64 { min(2.0 * scene.ghost_opacity, 1.0) }

// Rays and threads go over the bodies, but have to pass behind the pegs. So each is followed by
// the pegs that it would cover. The rays all come first, to be behind the spools.
fn paint_spools_on_wall(brush: Brush, wall: Wall, scene: Scene, cues: Cues) {
  for spool in cues.glowing {
    paint_rays(brush, spool, scene.seconds)
    middle = hanging_place(spool)
    for spot, letter in wall.board.pegs {
      peg = center_of(spot)
      if (peg - middle).length() < rays_clearance { paint_plain_peg(brush, peg, letter) }
    }
  }

  for spool in wall.spools.filter(it => not scene.worn.has(it)) {
    paint_hanging(brush, spool, cues.previewed.has(spool))
    if wall.board.pegs.get(spool.spot) is some(letter) {
      paint_plain_peg(brush, center_of(spool.spot), letter)
    }
  }
}

fn paint_workshop(brush: Brush, frame: Frame, wall: Wall, scene: Scene) {
  bench = bench_y(wall.board)
  paint_room(brush, frame, bench)
  paint_gloom(brush, frame)
  paint_dust(brush, frame, scene.seconds)
  for prop in wall.props {
    if frame.is_near(center_of(prop.center).y, 260.0) { paint_prop(brush, prop, scene.seconds) }
  }

  if frame.is_near(bench, 1000.0) { paint_bench(brush, bench, scene.waking, scene.seconds) }
}

fn mood_of(climb: Climb, scene: Scene, cues: Cues) -> Mood {
  if climb.is_finished() { return :joyful }
  if cues.is_worried { return :worried }
  if scene.seconds.floor_mod(4.0) > 3.85 { :blinking } else { :hopeful }
}

fn paint_grips(brush: Brush, figure: Figure, board: Board) {
  for limb in Limb.all {
    paint_grip(brush, figure, limb)
    for spot, letter in board.pegs {
      peg = center_of(spot)
      if (peg - figure.end(limb)).length() < 8.0 { paint_letter(brush, peg, letter) }
    }
  }
}

// Their places are picked for the `pose` that the figure is on its way to, so that they don't jump.
fn paint_spools_on(brush: Brush, figure: Figure, pose: Pose, spools: [Spool], board: Board) {
  for limb in spools.map(spool => spool.limb) {
    paint_worn(brush, figure, limb, Figure.of(pose).spool_share(limb, board))
  }
}

fn paint_ghost_holds(brush: Brush, climb: Climb) {
  for limb in Limb.all {
    spot = climb.ghost.holds.spot(limb)
    if climb.board.pegs.get(spot) is some(letter) {
      paint_held(brush, center_of(spot), letter, color_of(limb))
    }
  }
}
